import ./clues { Question }
import ./shape

test "each sample has its own id, and answers every question" {
  expect Set.of(all.map(caller => caller.id)).size == all.size
  for caller in all {
    expect Question.all.all(question => not caller.clues_for(question).is_empty())
  }
}

test "a sample tapped unevenly is still close, with any one tap missed or doubled" {
  for caller in all {
    // Each gap is up to a tenth too long or too short, at four fifths of the tempo.
    wobbles = [108, 95, 101, 90, 104, 110, 97]
    gaps = caller.pattern.gaps()
    meant = Rhythm.from_gaps(List.filled_by(gaps.size, i => gaps[i] * wobbles[i % 7] / 80))
    for at in 0..meant.size() {
      var missed = meant.taps, doubled = meant.taps
      _ = missed.remove(at)
      doubled.insert(at + 1, meant.taps[at] + 60)
      expect shape.compare(Rhythm { taps: missed }, caller.call()).score >= 80
      expect shape.compare(Rhythm { taps: doubled }, caller.call()).score >= 80
    }
  }
}

test "a dozen taps of a sample that goes on score 100, from any of its notes" {
  for caller in all {
    phrase = caller.call().phrase
    for from in 0..phrase.size {
      tapped = Rhythm.from_gaps(List.filled_by(11, at => phrase[(from + at) % phrase.size]))
      expect shape.compare(tapped, caller.call()).score == 100
    }
  }
}

fn close_to(id: Str) -> List<Text> {
  tapped = (all.first_where(caller => caller.id == id) else panic("no such sample")).pattern
  all
    .filter(caller => shape.compare(tapped, caller.call()).score >= shape.close_score)
    .map(caller => caller.id)
}

test "a sample is close to its own family, and to another only by a slip" {
  expect close_to("gibbon") == ["gibbon", "helmeted-hornbill", "plaintive-cuckoo", "woodpecker"]
  expect close_to("argus") == ["argus", "rhinoceros-hornbill", "tokay", "blue-eared-barbet"]
  expect close_to("orangutan") == ["orangutan", "langur"]

  // Seven steady taps are the barbet's last six notes, if one was extra.
  expect close_to("horned-frog")
    == ["muntjac", "horned-frog", "scops-owl", "trogon", "pitta", "red-crowned-barbet"]

  // Threes are the cuckoo's fours, over and over, if one tap was missed.
  expect close_to("tree-frog") == ["tree-frog", "indian-cuckoo"]
}

test "nine of the samples go on repeating" {
  expect all.filter_map(it => it.repeats_every.map(notes => "{it.id} {notes}")) == [
    "argus 2",
    "rhinoceros-hornbill 2",
    "blue-eared-barbet 2",
    "muntjac 1",
    "horned-frog 1",
    "scops-owl 1",
    "pitta 1",
    "tree-frog 3",
    "indian-cuckoo 4",
  ]
}
