// Turns presses of the pad into a rhythm. A take is one attempt at tapping it, and ends with a
// long pause or when she says so.
import ./rhythm { Rhythm, Time, most_taps }

// Presses that are closer than this, in milliseconds, are two fingers landing together.
const shortest_gap = 30

// A longer pause than this ends a take. A call may have gaps of almost ten seconds, and a missed
// tap joins two of them.
pub const longest_gap = 20_000

// The time of a press in milliseconds, on any steady clock. The range is thirty thousand years.
pub type Press = Int where -1_000_000_000_000_000 <= it <= 1_000_000_000_000_000

pub type Recording {
  // The latest take that had enough taps, so a stray press never wipes out a rhythm.
  pub readonly rhythm: Rhythm? = none,
  // The taps of the take that's under way, if there is one.
  pub readonly taps: List<Time> = [],
  // Whether the last take ended before it had enough taps.
  pub readonly was_too_short: Bool = false,
  pub readonly began_at: Press = 0,
  // The pause is counted from here. Once the take is full, it's later than the last tap.
  pub readonly pressed_at: Press = 0,
}
  // From a take's third tap on, the rhythm is that take's, and never an earlier one's.
  claim @taps.size < 3 or (@rhythm is some(latest) and latest.taps == @taps)
  claim @taps.size <= most_taps and every i in 1..@taps.size { @taps[i - 1] < @taps[i] }
  claim every i, time in @taps { time <= i * longest_gap }
  claim every time in @taps { @began_at + time <= @pressed_at }
  claim if 0 < @taps.size < most_taps { @pressed_at == @began_at + @taps[@taps.size - 1] }

pub fn Recording.new(rhythm: Rhythm? = none) -> Recording { Recording { rhythm } }

pub fn Recording.is_under_way(self) -> Bool { not @taps.is_empty() }

pub fn Recording.is_full(self) -> Bool { @taps.size >= most_taps }

// A finger is only known to be a tap once it lifts, and another may have tapped since it landed.
pub fn Recording.tap(edit self, landed_at: Press) {
  claim never panics

  if @is_under_way() and landed_at < @pressed_at { @insert(landed_at) } else { @add(landed_at) }
}

// Makes the take again, with one more press among its taps.
fn Recording.insert(edit self, landed_at: Press) {
  require @is_under_way()
  claim never panics

  (presses, latest) = (@taps.map(time => Press(@began_at + time)), @pressed_at)
  if @is_full() and landed_at > presses[presses.size - 1] { return }
  @taps.clear()
  for press in (presses + [landed_at]).sorted() { @add(press) }
  if @is_full() { @pressed_at = max(@pressed_at, latest) }
}

fn Recording.add(edit self, now: Press) {
  claim never panics

  if @is_under_way() {
    gap = now - @pressed_at
    if gap > longest_gap { @finish() } else if gap < shortest_gap { return }
  }

  if @is_full() {
    @pressed_at = now
    return
  }

  if not @is_under_way() { (@began_at, @was_too_short) = (now, false) }
  @pressed_at = now
  @taps.push(now - @began_at)
  if Rhythm.from_times(@taps) is some(rhythm) { @rhythm = rhythm }
}

pub fn Recording.finish(edit self) {
  claim not @is_under_way() and @rhythm == old @rhythm

  if not @is_under_way() { return }
  @was_too_short = @taps.size < rhythm.fewest_taps
  @taps.clear()
}
