// The key: every caller that the guides have entered. It's saved, and shared as a file, in this
// form.
import json { Json }
import ./caller { Caller }
import ./samples

pub type Key { pub readonly callers: List<Caller> }
  // No two callers have the same id.
  // allow(slow-guard): a forest has hundreds of callers, and a key is only read as it's loaded.
  claim every later in 0..@callers.size {
    every earlier in 0..later { @callers[earlier].id != @callers[later].id }
  }

pub Key is Json

pub fn of_samples() -> Key {
  var key = Key { callers: [] }
  key.put_all(samples.all)
  key
}

pub fn Key.find(self, id: Str) -> Caller? { @callers.first_where(caller => caller.id == id) }

// Adds a caller, or replaces the one that has its id.
pub fn Key.put(edit self, caller: Caller) {
  claim @callers.has(caller)
  claim every other in old @callers { other.id == caller.id or @callers.has(other) }

  match @callers.find_where(other => other.id == caller.id) {
    some(at) => @callers[at] = caller
    none => @callers.push(caller)
  }
}

pub fn Key.put_all(edit self, callers: [Caller]) {
  for caller in callers { @put(caller) }
}

// Puts back callers that were removed, but never over one that has been entered since.
pub fn Key.restore(edit self, callers: [Caller]) { @put_all(@missing(callers)) }

pub fn Key.remove(edit self, ids: [Text]) {
  claim @callers == old @callers.filter(caller => not ids.has(caller.id))

  @callers.retain(caller => not ids.has(caller.id))
}

// Those of these callers that the key doesn't have in any version.
pub fn Key.missing(self, callers: [Caller]) -> List<Caller> {
  callers.filter(caller => @find(caller.id) is none)
}

// Those of these callers that the key has a different version of.
pub fn Key.differing(self, callers: [Caller]) -> List<Caller> {
  callers.filter(caller => @find(caller.id) is some(ours) and ours != caller)
}
