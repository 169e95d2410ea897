import ./helpers { older_samples, steady_caller }

test "a caller is replaced in its place, or added at the end" {
  var key = Key { callers: [steady_caller("a", []), steady_caller("b", [])] }
  arrivals = [steady_caller("c", []), steady_caller("a", [:dawn]), steady_caller("b", [])]
  expect key.missing(arrivals) == [arrivals[0]]
    and key.differing(Key { callers: arrivals }) == [key.callers[0]]
  for caller in arrivals { expect key.put(caller, key.find(caller.id)) is none }
  expect key.callers == [arrivals[1], arrivals[2], arrivals[0]]
}

test "restoring doesn't overwrite a newer version" {
  var key = Key { callers: [steady_caller("a", [:dawn])] }
  key.restore([steady_caller("a", []), steady_caller("b", [])])
  expect key.callers == [steady_caller("a", [:dawn]), steady_caller("b", [])]
}

test "the key reads back from its file" {
  expect json.try_decode<Key>(json.encode(of_samples())) == of_samples()
}

fn file_of(entries: Str) -> Key? { json.try_decode<Key>(`{"callers":[` + entries + "]}") }

test "a file that breaks the key's rules isn't read" {
  good = `{"id":"a","name":"A","pattern":{"taps":[0,100,200,300]}}`
  expect file_of(good) is not none
  expect file_of("{good},{good}") is none
  expect file_of(good.replace(",300", "")) is none
  expect file_of(good.replace("200", "100")) is none
  expect file_of(good.replace(`"A"`, `" "`)) is none
  expect json.try_decode<Key>(`{}`) is none
}

test "a file isn't read if a call repeats in no notes, or in as many as its pattern has" {
  notes = each(-1, 0, 1, 3, 4)
  entry = `{"id":"a","name":"A","pattern":{"taps":[0,100,200,300]},"repeats_every":` + "{notes}}"
  expect (file_of(entry) is not none) == (notes is 1 | 3)
}

test "in an older key, the untouched samples come to repeat as they do now, and nobody else does" {
  expect not json.encode(older_samples).contains("repeats")
  expect read(json.encode(Key { callers: older_samples })) == of_samples()

  hers = Key { callers: older_samples.map(it => Caller { ..it, is_sample: false }) }
  expect read(json.encode(hers)) == hers

  // A file that was changed by hand may call anything a sample.
  forged = Key { callers: [Caller { ..steady_caller("indian-cuckoo", []), is_sample: true }] }
  expect read(json.encode(forged)) == forged
}
