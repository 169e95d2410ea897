// A saved key that can't be read may be weeks of a guide's work. The next save sets its text aside,
// and the page goes on saying so until a guide has chosen to discard it.
import browser
import storage
import widgets/dialog
import ./library
import ./session

// Stet sets such texts aside as "key.unread", "key.unread.2" and so on.
const aside_prefix = "{library.storage_name}.unread"

pub view UnreadableWarning() {
  var is_unreadable = library.is_unreadable
  var set_aside = names_set_aside()
  live _other_tabs = storage.watch(aside_prefix, on.outside_change: look_again())

  task follow_saves {
    restart on library.is_unreadable, session.recording.is_under_way()

    look_again()
  }

  // The warning is above the pad, and would move it, so it waits for a take to end.
  fn look_again() {
    if session.recording.is_under_way() { return }
    @is_unreadable = library.is_unreadable
    @set_aside = names_set_aside()
  }

  fn ask_to_discard(names: List<Text>) {
    session.finish_take()
    if await dialog.confirm(
      "Discard the key that couldn't be read?",
      detail: "Its callers will be gone for good, unless you've saved it as a file.",
      accept: "Discard",
      decline: "Keep it",
      is_destructive: true,
    ) {
      discard(names)
      look_again()
    }
  }

  if not @is_unreadable and @set_aside.is_empty() { return }

  <div class="alert warning unreadable">
    <p role="alert">
      if @is_unreadable {
        "The key that was saved on this device couldn't be read, so these are the samples."
      } else {
        "An earlier key on this device couldn't be read. It's been kept, but its callers aren't shown."
      }
    </p>
    <button class="small" on.click={download_all()}>"Save it as a file"</button>
    if not @is_unreadable {
      <button class="small" on.click={await ask_to_discard(@set_aside)}>"Discard it"</button>
    }
  </div>
}

fn names_set_aside() -> List<Text> {
  Storage.keys(:unsent).filter(name => name.starts_with(aside_prefix))
}

// Each text is given just as it was saved, so that it can be mended and loaded again.
fn download_all() {
  var names = names_set_aside()
  if library.is_unreadable { names.push(library.storage_name) }
  for i, name in names {
    text = Storage.get(:unsent, name) else continue
    Files.download(File([text], "unreadable-key-{i + 1}.json"))
  }
}

fn discard(names: [Text]) {
  claim before Storage.set(_, name, _) { name.starts_with("key.unread") }

  for name in names {
    if name.starts_with(aside_prefix) { _ = Storage.set(:unsent, name, none) }
  }
}
