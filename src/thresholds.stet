// The sizes, in bytes, that plan.stet decides by. Each can be changed by itself unless its comment
// names another, even where two are the same part of the memory limit.

// A line of up to this size never waits for memory. Any other is a long line.
pub const short_line_size = 256 << 10

pub data Thresholds {
  // All that the plan hands out. The runtime begins to stop tasks above this.
  budget: Size,
  // Only work that runs by itself may use this last part of the budget, since estimates can be
  // low.
  margin: Size,
  // Sections that hold no more than this aren't worth waiting for, so work beside them counts as
  // alone. Every rule that asks has to use the same size. Otherwise one could let work go alone
  // while another kept it waiting.
  negligible: Size,

  // A call that needs more than this is `too_large`. It has to fit the `budget` beside a
  // `full_queue`.
  largest_call: Size,
  // What searches may use at once. These are low because, as measured, the helper threads stop
  // running jobs side by side once about half of the limit is in use. It also means that a
  // background search seldom has to give way.
  background_searches: Size,
  easy_searches: Size,

  // The queue is full once lasting sections hold this much. That leaves room for the largest
  // search, or for a long line of easy calls, within the `budget`.
  full_queue: Size,
  // Above this, long lines wait while the queue is moving. It has to be under `full_queue`.
  crowded_queue: Size,
  // A call that may be easy is let in until other callers' waiting sections hold this much.
  waiting_sections: Size,
  // The most for sections and half of a line that's being read. It has to be far enough above
  // `full_queue` that the longest line fits beside one.
  sections_and_line: Size,

  // What one line that follows the leading one may hold, and what all such lines may.
  one_follower: Size,
  all_followers: Size,
  // A line that needs more than this to decode is almost sure to run the server out of memory.
  hopeless_line: Size,
  // Stalled senders may keep this much, even if one more search could run without them.
  spared_senders: Size,
}

pub fn Thresholds.new(limit: Size) -> Thresholds {
  Thresholds {
    budget: limit / 4 * 3,
    margin: limit / 16,
    negligible: limit / 32,
    largest_call: limit / 2,
    background_searches: limit / 4,
    easy_searches: limit / 8 * 3,
    full_queue: limit / 4,
    crowded_queue: limit / 8,
    waiting_sections: limit / 2,
    sections_and_line: limit / 16 * 5,
    one_follower: limit / 256,
    all_followers: limit / 32,
    hopeless_line: limit / 16 * 13,
    spared_senders: limit / 16,
  }
}
