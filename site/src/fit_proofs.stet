// One fact about fits lies under both of the shape score's rules: allowing more lengths for the
// gaps, at any tempo, never makes a fit worse.
import ./fit {
  Alignment, Gap, Known, Length, Thousandths, balance, best_fit, error, errors, likeness, line_up,
  note_for_note,
}
import ./rhythm { most_taps }

// Once `wide` is multiplied by p and `narrow` by q, `wide` allows every length that `narrow` does.
pub spec fn allows(wide: Gap?, p: Int, narrow: Gap?, q: Int) -> Bool {
  outer = wide else return true
  inner = narrow else return false
  outer.least * p <= inner.least * q and inner.most * q <= outer.most * p
}

pub spec fn allows_each(wide: [Gap?], p: Int, narrow: [Gap?], q: Int) -> Bool {
  p > 0
    and q > 0
    and 0 < wide.size <= most_taps
    and wide.size == narrow.size
    and every at in 0..wide.size { allows(wide[at], p, narrow[at], q) }
}

proof fn quotient_grows(a: Int, b: Int, c: Int, d: Int) {
  require a >= 0 and b > 0 and c >= 0 and d > 0 and a * d <= c * b
  claim a / b <= c / d

  prove a / b * b * d <= a * d
}

proof fn balance_grows(a: Length, b: Length, p: Int, c: Length, d: Length, q: Int) {
  require p > 0 and q > 0 and a + b > 0 and c + d > 0
  require a * p <= c * q and d * q <= b * p
  claim balance(a, b) <= balance(c, d)

  // The tempos cancel, which leaves a / b <= c / d.
  prove a * d <= c * b

  quotient_grows(1000 * a, a + b, 1000 * c, c + d)
}

proof fn error_shrinks(a: Gap?, b: Gap?, p: Int, c: Gap?, d: Gap?, q: Int, expected: Thousandths) {
  require p > 0 and q > 0 and allows(a, p, c, q) and allows(b, p, d, q)
  claim error(a, b, expected) <= error(c, d, expected)

  if a is some(wide_a) and b is some(wide_b) and c is some(narrow_c) and d is some(narrow_d) {
    balance_grows(wide_a.least, wide_b.most, p, narrow_c.least, narrow_d.most, q)
    balance_grows(narrow_c.most, narrow_d.least, q, wide_a.most, wide_b.least, p)
  }
}

proof fn likeness_grows(wide: [Gap?], p: Int, narrow: [Gap?], q: Int, known: [Known], apart: Int) {
  require allows_each(wide, p, narrow, q) and wide.size == known.size and 0 < apart <= wide.size
  claim likeness(wide, known, apart) >= likeness(narrow, known, apart)

  (fewer, more) = (errors(wide, known, apart), errors(narrow, known, apart))
  prove every at in 0..fewer.size { fewer[at] <= more[at] } by {
    next = at + apart
    error_shrinks(
      wide[at],
      wide[next],
      p,
      narrow[at],
      narrow[next],
      q,
      balance(known[at], known[next]),
    )
  }
}

pub proof fn fit_grows(
  wide: [Gap?],
  p: Int,
  narrow: [Gap?],
  q: Int,
  known: [Known],
  alignment: Alignment,
) {
  require allows_each(wide, p, narrow, q) and 0 < known.size <= most_taps
  claim fit.fit(wide, known, alignment).score() >= fit.fit(narrow, known, alignment).score()

  size = if alignment == :stretched {
    max(wide.size, known.size)
  } else {
    min(wide.size, known.size)
  }

  (outer, inner) = (line_up(wide, size, alignment), line_up(narrow, size, alignment))
  likeness_grows(outer, p, inner, q, line_up(known, size, alignment), 1)
  likeness_grows(outer, p, inner, q, line_up(known, size, alignment), (size + 1) / 2)
}

pub proof fn best_fit_grows(wide: [Gap?], p: Int, narrow: [Gap?], q: Int, known: [Known]) {
  require allows_each(wide, p, narrow, q) and 0 < known.size <= most_taps
  claim best_fit(wide, known).score() >= best_fit(narrow, known).score()

  fit_grows(wide, p, narrow, q, known, :stretched)
  fit_grows(wide, p, narrow, q, known, :from_start)
}

pub proof fn note_for_note_grows(wide: [Gap?], p: Int, narrow: [Gap?], q: Int, known: [Known]) {
  require allows_each(wide, p, narrow, q) and wide.size == known.size
  claim note_for_note(wide, known).spacing >= note_for_note(narrow, known).spacing
  claim note_for_note(wide, known).acceleration >= note_for_note(narrow, known).acceleration

  likeness_grows(wide, p, narrow, q, known, 1)
  likeness_grows(wide, p, narrow, q, known, (wide.size + 1) / 2)
}

// These gaps are the pattern's own, at some tempo.
pub spec fn is_copy(heard: [Gap?], p: Int, known: [Known], q: Int) -> Bool {
  p > 0
    and q > 0
    and 0 < heard.size <= most_taps
    and heard.size == known.size
    and every at in 0..heard.size {
      heard[at] is some(gap) and gap.least == gap.most and gap.least * p == known[at] * q
    }
}

proof fn copy_is_alike(heard: [Gap?], p: Int, known: [Known], q: Int, apart: Int) {
  require is_copy(heard, p, known, q) and 0 < apart <= heard.size
  claim likeness(heard, known, apart) == 100

  found = errors(heard, known, apart)
  prove every at in 0..found.size { found[at] == 0 } by {
    if heard[at] is some(a) and heard[at + apart] is some(b) {
      balance_grows(a.least, b.least, p, known[at], known[at + apart], q)
      balance_grows(known[at], known[at + apart], q, a.least, b.least, p)
    }
  }
}

pub proof fn copy_fits_perfectly(heard: [Gap?], p: Int, known: [Known], q: Int) {
  require is_copy(heard, p, known, q)
  claim best_fit(heard, known).score() == 100 and fit.fit(heard, known, :from_start).score() == 100

  (ours, theirs) =
    (line_up(heard, heard.size, :from_start), line_up(known, known.size, :from_start))
  copy_is_alike(ours, p, theirs, q, 1)
  copy_is_alike(ours, p, theirs, q, (heard.size + 1) / 2)
}

pub proof fn copy_fits_note_for_note(heard: [Gap?], p: Int, known: [Known], q: Int) {
  require is_copy(heard, p, known, q)
  claim note_for_note(heard, known).spacing == 100
    and note_for_note(heard, known).acceleration == 100

  // Once for spacing, and once for acceleration.
  copy_is_alike(heard, p, known, q, 1)
  copy_is_alike(heard, p, known, q, (heard.size + 1) / 2)
}
