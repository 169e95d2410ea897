// The key: every caller that the guides have entered. It's saved, and shared as a file, in this
// form.
import json { Json }
import ./caller { Caller }
import ./samples

pub type Key { pub readonly callers: List<Caller> }
  // No two callers have the same id.
  // allow(slow-guard): a forest has hundreds of callers, and a key is only read as it's loaded.
  claim every later in 0..@callers.size {
    every earlier in 0..later { @callers[earlier].id != @callers[later].id }
  }
  // Only these can lose a guide's own entry, and each says which.
  claim every method except [put, remove, merge] {
    every caller in old @callers { caller.is_sample or @callers.has(caller) }
  }
  // A made-up sample never takes the place of a guide's own entry, unless she puts it there.
  claim every method except [put] {
    every ours in old @callers {
      ours.is_sample or every caller in @callers { caller.id != ours.id or not caller.is_sample }
    }
  }

pub Key is Json

pub fn of_samples() -> Key {
  var key = Key { callers: [] }
  key.restore(samples.all)
  key
}

// Reads a key that was saved, or a file. Either may be from before calls could repeat.
pub fn read(text: Str) -> Key? {
  claim (result is none) == (json.try_decode<Key>(text) is none)
  claim if (result, json.try_decode<Key>(text)) is (some(key), some(saved)) {
    key.callers == saved.callers.map(brought_up_to_date)
  }

  saved = try json.try_decode<Key>(text)
  Key { callers: saved.callers.map(brought_up_to_date) }
}

// A sample stops being one as soon as a guide changes it, so one that doesn't repeat as it should
// can only have been saved by an older page.
fn brought_up_to_date(saved: Caller) -> Caller {
  claim result == Caller { ..saved, repeats_every: result.repeats_every }
  claim if not saved.is_sample { result == saved }

  if not saved.is_sample or saved.repeats_every is not none { return saved }
  sample = samples.all.first_where(it => it.id == saved.id and it.pattern == saved.pattern)
    else return saved

  Caller { ..saved, repeats_every: sample.repeats_every }
}

pub fn Key.find(self, id: Str) -> Caller? { @callers.first_where(caller => caller.id == id) }

// Adds a caller, or puts it in place of `given_up`. If the key has some other version of it,
// nothing changes, and that version is returned.
pub fn Key.put(edit self, caller: Caller, given_up: Caller?) -> Caller? {
  claim match result {
    none => @callers.has(caller)
    some(other) => {
      identical(self, old self)
        and @callers.has(other)
        and other.id == caller.id
        and other != given_up
    }
  }

  claim every other in old @callers { other == given_up or @callers.has(other) }
  claim every other in old @callers { other.id == caller.id or @callers.has(other) }

  match @callers.find_where(other => other.id == caller.id) {
    some(at) if @callers[at] != given_up and @callers[at] != caller => return @callers[at]
    some(at) => @callers[at] = caller
    none => @callers.push(caller)
  }

  none
}

// A guide's own entry counts for more than the made-up sample that has the same id.
fn outranks(one: Caller, other: Caller) -> Bool { not one.is_sample and other.is_sample }

// Puts back callers that were removed, but never over one that a guide has entered since.
pub fn Key.restore(edit self, callers: [Caller]) {
  claim every caller in callers { @find(caller.id) is not none }
  claim every caller in @callers { (old @callers).has(caller) or callers.has(caller) }

  // All that can be lost is a sample, to a guide's own version of it.
  claim every ours in old @callers {
    @callers.has(ours)
      or (ours.is_sample and any own in callers { own.id == ours.id and not own.is_sample })
  }

  // No sample keeps a guide's own entry from coming back.
  claim every own in callers {
    own.is_sample or any caller in @callers { caller.id == own.id and not caller.is_sample }
  }

  for caller in callers {
    match @callers.find_where(other => other.id == caller.id) {
      some(at) => if outranks(caller, @callers[at]) { @callers[at] = caller }
      none => @callers.push(caller)
    }
  }
}

// These two return what they removed, for Undo.
pub fn Key.remove(edit self, id: Str) -> List<Caller> {
  claim @callers == old @callers.filter(caller => caller.id != id)
  claim result == old @callers.filter(caller => caller.id == id)

  removed = @callers.filter(caller => caller.id == id)
  @callers.retain(caller => caller.id != id)
  removed
}

pub fn Key.remove_samples(edit self) -> List<Caller> {
  claim @callers == old @callers.filter(caller => not caller.is_sample)
  claim result == old @callers.filter(caller => caller.is_sample)

  removed = @callers.filter(caller => caller.is_sample)
  @callers.retain(caller => not caller.is_sample)
  removed
}

pub data Merged { added: Int, replaced: Int }

// Takes in another guide's key. `given_up` has the entries of ours that may be replaced, just as
// they were when the guide was asked, so one that has changed since then is kept.
pub fn Key.merge(edit self, theirs: Key, given_up: [Caller]) -> Merged {
  // No caller is removed, and no entry is lost unless it was given up.
  claim every ours in old @callers {
    @find(ours.id) is not none and (@callers.has(ours) or given_up.has(ours))
  }

  // Each of theirs comes in, unless we have a version that wasn't given up, or a guide's own
  // version of a sample. Nothing else does.
  claim every caller in theirs.callers {
    @callers.has(caller) or any ours in old @callers {
      ours.id == caller.id and (not given_up.has(ours) or (caller.is_sample and not ours.is_sample))
    }
  }

  claim every caller in @callers { (old @callers).has(caller) or theirs.callers.has(caller) }

  merged = Merged {
    added: @missing(theirs.callers).size,
    replaced: @differing(theirs).count(ours => given_up.has(ours)),
  }

  kept = @callers.map(ours => if given_up.has(ours) {
    theirs.replacement_for(ours) else ours
  } else {
    ours
  })

  @callers = kept + @missing(theirs.callers)
  merged
}

// Those of these callers that the key doesn't have in any version.
pub fn Key.missing(self, callers: [Caller]) -> List<Caller> {
  callers.filter(caller => @find(caller.id) is none)
}

// Those of our callers that the other key has a replacement for.
pub fn Key.differing(self, theirs: Key) -> List<Caller> {
  @callers.filter(ours => theirs.replacement_for(ours) is not none)
}

// This key's version of another's entry, if it's different and may take that entry's place.
fn Key.replacement_for(self, entry: Caller) -> Caller? {
  version = try @find(entry.id)
  if version == entry or outranks(entry, version) { none } else { version }
}
