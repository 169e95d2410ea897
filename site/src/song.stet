// A rough imitation of a caller, made from its rhythm and from what the guide said of its pitch.
import ./caller { Caller, Voice }
import ./clues { Clue }

// Times are in milliseconds. The pitch slides from `from` to `to`, in hertz.
pub data Note { at: Int, length: Int, from: F64, to: F64 }

pub fn notes(caller: Caller) -> List<Note> {
  pattern = caller.pattern
  tune = caller.clues_for(:tune).first() else :level
  base = hertz(caller.clues_for(:pitch).first() else :middling)
  last = pattern.size() - 1

  List.filled_by(pattern.size(), i => {
    from = base * bend(tune, i, last)
    room = pattern.gap(min(i, last - 1)) * 2 / 3
    Note {
      at: pattern.time_to(i),
      length: min(room, longest_note(caller.voice)),
      from,
      to: from * slide(tune),
    }
  })
}

// The pitch of one note of the call, as a multiple of the caller's usual pitch.
fn bend(tune: Clue, note: Int, last: Int) -> F64 {
  progress = F64(note) / F64(last)
  match tune {
    :rising => 0.8 + 0.5 * progress
    :falling => 1.3 - 0.5 * progress
    :seesaw => if note % 2 == 0 { 1.15 } else { 0.87 }
    else => 1.0
  }
}

table slide(tune: Clue) -> F64 {
  :rising  => 1.2
  :falling => 0.88
  else     => 1.0
}

table hertz(pitch: Clue) -> F64 {
  :deep   => 230.0
  :shrill => 1750.0
  else    => 680.0
}

table longest_note(voice: Voice) -> Int {
  :whistle => 600
  :hoot    => 380
  :bark    => 170
  :knock   => 60
  :buzz    => 700
}
