// The key as it's saved in this browser, and the changes that guides make to it.
import browser
import json
import storage
import unicode
import widgets/dialog
import widgets/toasts
import ./caller { Caller }
import ./key { Key, Merged }
import ./samples
import ./wording

pub const storage_name = "key"

live saved = storage.slot(storage_name, key.of_samples(), from_text: key.read, area: :unsent)

pub live whole_key = @saved.value
pub live callers = @whole_key.callers
pub live is_unreadable = @saved.is_unreadable
pub live missing_samples = @saved.value.missing(samples.all)

// After `done` the key has the caller. `declined` means that she chose to keep a newer version.
pub type Outcome = done | declined | failed

type Attempt = written | failed | blocked_by(Caller)

// Saves a caller in place of the entry that was opened, if there was one. Any other version blocks
// it, unless the guide agrees to replace that. A caller that's unchanged has nothing to replace
// another version with, so it's only written if the key has lost it.
pub fn save(caller: Caller, opened: Caller?) -> Outcome {
  is_unchanged = caller == opened
  if is_unchanged and is_in_key(caller.id) { return :done }

  var attempt = save_entry(caller, opened)
  while attempt is :blocked_by(newer) {
    if is_unchanged { return :done }
    if not await wants_to_overwrite(newer) { return :declined }
    attempt = save_entry(caller, newer)
  }

  if attempt == :failed { return :failed }

  // A name that came from a file may have spaces round it.
  toasts.show("Saved {unicode.trim(caller.name)}", kind: :success)
  :done
}

fn is_in_key(id: Str) -> Bool {
  @saved.read_again()
  @saved.value.find(id) is not none
}

fn save_entry(caller: Caller, given_up: Caller?) -> Attempt {
  (before, in_the_way) = @saved.change(it => (copy it, it.put(caller, given_up)))
  if in_the_way is some(newer) { return :blocked_by(newer) }
  if not @saved.has_failed { return :written }

  // The slot would keep the change, and save it with the next, even if the guide discards it.
  @saved.set(before)
  :failed
}

fn wants_to_overwrite(newer: Caller) -> Bool {
  await dialog.confirm(
    "Replace the newer version?",
    detail: "The {newer.name} has been changed since you opened it, perhaps in another tab.",
    accept: "Replace it",
    decline: "Keep editing",
    is_destructive: true,
  )
}

pub fn remove(caller: Caller) {
  offer_undo(@saved.change(it => it.remove(caller.id)), "Removed {caller.name}")
}

pub fn remove_samples() {
  removed = @saved.change(it => it.remove_samples())
  offer_undo(removed, "Removed {removed.size.with_noun("sample", "samples")}")
}

action offer_undo(removed: List<Caller>, notice: Text) {
  overlap if running

  if await toasts.show_with_button(notice, "Undo") { restore(removed) }
}

pub fn restore_samples() { restore(samples.all) }

fn restore(returning: List<Caller>) { @saved.change(it => it.restore(returning)) }

pub fn download() {
  Files.download(File([json.encode(@saved.value)], "call-key.json"))
}

// Adds the callers from another guide's file. It asks before it replaces any, and removes none.
pub action merge(file: File) {
  queue if running

  claim never uses Storage.set except [save_merged]

  text = await Files.read_text(file) else ""
  theirs = key.read(text)
    else return toasts.show("That file isn't a key, so nothing was changed.", kind: :error)

  @saved.read_again()
  differing = @saved.value.differing(theirs)
  given_up = if await wants_to_replace(differing, theirs) { differing } else { [] }
  Merged { added, replaced } = save_merged(theirs, given_up)
  if @saved.has_failed { return }
  toasts.show("Added {added.with_noun("caller", "callers")}, and replaced {replaced}")
}

// The merge is made on the newest saved key, which another tab may have changed meanwhile.
fn save_merged(theirs: Key, given_up: List<Caller>) -> Merged {
  @saved.change(it => it.merge(theirs, given_up))
}

fn wants_to_replace(differing: [Caller], theirs: Key) -> Bool {
  claim if result { dialog.confirm returned true }

  if differing.is_empty() { return false }
  names = differing.map(ours => wording.both_names(ours, theirs.find(ours.id)))
  await dialog.confirm(
    "Replace {differing.size.with_noun("caller", "callers")}?",
    detail: "The file has another version of the {wording.listed(names, "and")}.",
    accept: "Use the file's",
    decline: "Keep mine",
  )
}
