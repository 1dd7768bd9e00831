// Where a call's work runs, so that an easy section doesn't wait behind awkward ones.
//
// The helper threads take jobs in the order that they come. So each lane only gives them one job
// for each core, and the rest wait in the lane, where they delay nobody in the other lanes.
import cores
import server/slots
import ./thresholds { short_line_size }

// Work that's done `in_place` takes about a millisecond, and needs no helper thread.
pub type Lane = in_place | light | medium | heavy

pub fn for_line(size: Size) -> Lane {
  if size <= 64 << 10 { return :in_place }
  if size <= short_line_size { return :light }
  if size <= 512 << 10 { :medium } else { :heavy }
}

const most_players_in_place = 128

pub fn for_search(players: Size, turns_taken: Size) -> Lane {
  if players <= most_players_in_place { :in_place } else { on_helpers(players, turns_taken) }
}

// An inquiry may take hundreds of searches, so even a small section's is too long to do in place.
fn for_inquiry(players: Size, turns_taken: Size) -> Lane { on_helpers(players, turns_taken) }

// Work that takes more turns than an ordinary search of its size moves to a heavier lane.
table on_helpers(players: Size, turns_taken: Size) -> Lane {
  0..=512  | 0..=3  => :light
  0..=1024 | 0..=15 => :medium
  _        | _      => :heavy
}

// Picks the lane for each of one call's turns. Only those on the helper threads count as `taken`.
pub type Turns { players: Size, pub readonly taken: Size = 0, is_in_inquiry: Bool = false }

pub fn Turns.new(players: Size) -> Turns { Turns { players } }

pub fn Turns.begin_inquiry(edit self) { @is_in_inquiry = true }

pub fn Turns.take_next(edit self) -> Lane {
  chosen = if @is_in_inquiry { for_inquiry(@players, @taken) } else { for_search(@players, @taken) }
  if chosen is not :in_place { @taken += 1 }
  chosen
}

// Returns none if the task is canceled or past its deadline, or the helpers have too much to do.
pub fn Lane.compute<R: Copy + Owned, E: Copy>(self, work: pure fn() -> R fails E) -> R? fails E {
  if self is :in_place { return work() }
  try slots.run_when_free(@name, () => cores.count(), forever, () => cores.compute(work))
}
