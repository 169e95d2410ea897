// The key as it's saved in this browser, and the changes that guides make to it.
import storage
import widgets/toasts
import ./caller { Caller }
import ./key
import ./samples

live saved = storage.slot("key", key.of_samples(), area: :unsent)

pub live callers = @saved.value.callers
pub live is_unreadable = @saved.is_unreadable
pub live missing_samples = @saved.value.missing(samples.all)

// Returns false if the browser wouldn't save it.
pub fn put(caller: Caller) -> Bool {
  @saved.change(it => it.put(caller))
  not @saved.has_failed
}

pub action remove(leaving: List<Caller>, notice: Text) {
  overlap if running

  ids = leaving.map(caller => caller.id)
  @saved.change(it => it.remove(ids))
  if await toasts.show_with_button(notice, "Undo") { @saved.change(it => it.restore(leaving)) }
}

pub fn restore_samples() { @saved.change(it => it.restore(samples.all)) }
