import ./clues { Clue }
import ./helpers { steady_caller }
import ./samples

fn pitches(clues: List<Clue>) -> List<Text> {
  notes(steady_caller("any", clues)).map(note => note.from.to_fixed(0))
}

test "the imitation does what the key says of its pitch" {
  expect pitches([:rising, :middling]) == ["544", "629", "714", "799", "884"]
  expect pitches([:falling]) == ["884", "799", "714", "629", "544"]
  expect pitches([:seesaw]) == ["782", "592", "782", "592", "782"]
  expect pitches([:deep])[0] == "230" and pitches([:level, :shrill])[4] == "1750"
}

test "every sample's notes fall on its rhythm, with a silence between them" {
  for caller in samples.all {
    song = notes(caller)
    expect song.map(note => note.at) == caller.pattern.taps.map(time => Int(time))
    for i in 1..song.size { expect song[i - 1].at + song[i - 1].length < song[i].at }
  }
}
