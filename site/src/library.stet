// The key as it's saved in this browser, and the changes that guides make to it.
import browser
import json
import storage
import widgets/dialog
import widgets/toasts
import ./caller { Caller }
import ./key { Key }
import ./samples
import ./wording

live saved = storage.slot("key", key.of_samples(), area: :unsent)

pub live whole_key = @saved.value
pub live callers = @whole_key.callers
pub live is_unreadable = @saved.is_unreadable
pub live missing_samples = @saved.value.missing(samples.all)

// Returns false if the browser wouldn't save it.
pub fn put(caller: Caller) -> Bool {
  @saved.change(it => it.put(caller))
  not @saved.has_failed
}

pub action remove(leaving: List<Caller>, notice: Text) {
  overlap if running

  ids = leaving.map(caller => caller.id)
  @saved.change(it => it.remove(ids))
  if await toasts.show_with_button(notice, "Undo") { @saved.change(it => it.restore(leaving)) }
}

pub fn restore_samples() { @saved.change(it => it.restore(samples.all)) }

pub fn download() {
  Files.download(File([json.encode(@saved.value)], "call-key.json"))
}

// Adds the callers from another guide's file. It asks before it replaces any, and removes none.
pub action merge(file: File) {
  queue if running

  text = await Files.read_text(file) else ""
  theirs = json.try_decode<Key>(text)
    else return toasts.show("That file isn't a key, so nothing was changed.", kind: :error)

  differing = @saved.value.differing(theirs.callers)
  replacing = if await wants_to_replace(differing) { differing } else { [] }
  adding = @saved.value.missing(theirs.callers)
  @saved.change(it => it.put_all(adding + replacing))
  if @saved.has_failed { return }
  toasts.show("Added {adding.size.with_noun("caller", "callers")}, and replaced {replacing.size}")
}

fn wants_to_replace(differing: [Caller]) -> Bool {
  if differing.is_empty() { return false }
  await dialog.confirm(
    "Replace {differing.size.with_noun("caller", "callers")}?",
    detail: "The file has another version of the {wording.listed(differing.map(it => it.name), "and")}.",
    accept: "Use the file's",
    decline: "Keep mine",
  )
}
