// Which callers are marked as made up. The mark is worked out from the rhythm and isn't saved, so
// no key or file can lose it.
import ./caller { Caller }
import ./samples

pub table Mark | label: Str {
  sample       | "Made-up sample"
  rhythm       | "Made-up rhythm"
}

pub fn mark(caller: Caller) -> Mark? {
  claim (result == Mark.sample) == caller.is_sample

  // Whatever else has been changed, a sample's invented rhythm never passes for a real one.
  claim every sample in samples.all {
    if caller.id == sample.id and caller.pattern == sample.pattern { result is not none }
  }

  // A guide's own caller, or her own rhythm for a sample, is never called made up.
  claim if result == Mark.rhythm {
    any sample in samples.all {
      caller.id == sample.id and caller.pattern.gaps() == sample.pattern.gaps()
    }
  }

  if caller.is_sample { return :sample }
  is_invented =
    samples.all.any(it => it.id == caller.id and it.pattern.gaps() == caller.pattern.gaps())
  if is_invented { :rhythm } else { none }
}
