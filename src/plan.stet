// Decides who has the server's memory when there isn't enough for everyone.
//
// Nobody can tell whether a section is awkward until it has been searched for a while. So whoever
// has had the fewest turns comes first, and a search that's in their way is asked to give way.
import tasks
import ./lane { Lane }

// Each connection is a unit of work, which the calls of its batch share.
pub type Caller = tasks.UnitId

// A search's lane is the one that it starts in.
pub type Work = decoding | search(Lane, turns_taken: Size)

pub type Status = waiting | working | giving_way

// It has `held` bytes in any case, and the `wanted` ones too unless it's waiting.
pub data Entry {
  ticket: Int,
  caller: Caller,
  work: Work,
  held: Size,
  wanted: Size,
  status: Status = :waiting,
}

pub type Standing = line | untried | short | longer | longest | awkward

// A search takes a turn or two to build its graph again, so it has only a few steps to go down.
pub table standing(lane: Lane, turns_taken: Size) -> Standing {
  :heavy | _       => :awkward
  _      | 0..=3   => :untried
  _      | 0..=15  => :short
  _      | 0..=63  => :longer
  _      | 0..=127 => :longest
  _      | _       => :awkward
}

pub fn Entry.standing(self) -> Standing {
  if @work is :search(lane, turns_taken) { standing(lane, turns_taken) } else { :line }
}

// Awkward searches go in the order that they came. Of the others the newest goes first, or it would
// have to wait for a whole crowd to be found awkward.
fn Entry.rank(self) -> (Int, Int, Bool, Int) {
  is_waiting = @status is :waiting
  if @standing() is :awkward { return (Int(@standing()), 0, is_waiting, @ticket) }
  weight = if @work is :search(lane, _) { Int(lane) } else { 0 }
  (Int(@standing()), weight, is_waiting, -@ticket)
}

// The runtime begins to stop tasks at three quarters of the limit, and lines that are still
// arriving aren't counted here.
fn budget(limit: Size) -> Int { limit / 16 * 11 }

// Puts the entries in order, starts those whose turn it is, and asks those in their way to give
// way. `on_start` gets the ticket of each one that starts.
pub fn update(edit entries: List<Entry>, limit: Size, on_start: fn(Int)) {
  entries.sort_by(entry => entry.rank())
  chosen = choose(entries, limit)
  var free: Int = budget(limit)
  for at, edit entry in entries {
    free -= entry.held
    if entry.status is :waiting { continue }
    entry.status = if chosen[at] { :working } else { :giving_way }
    free -= entry.wanted
  }

  is_clear = not entries.any(entry => entry.status is :giving_way)
  for at, edit entry in entries {
    if entry.status is :waiting and chosen[at] and (is_clear or entry.wanted <= free) {
      entry.status = :working
      free -= entry.wanted
      on_start(entry.ticket)
    }
  }
}

// Says which entries should be working, once the rest have given way.
fn choose(entries: [Entry], limit: Size) -> List<Bool> {
  whole_room = budget(limit) - entries.sum(entry => entry.held)
  var chosen = List<Bool>(), room = whole_room, awkward_share = 0, is_blocked = false
  for entry in entries {
    is_possible = entry.wanted <= whole_room or may_go_alone(entry, entries, limit)
    fits = entry.wanted <= room or (room == whole_room and is_possible)

    // Awkward searches leave most of the memory free, so that they seldom have to give way.
    share = if entry.standing() is :awkward { min(entry.wanted, limit / 4) } else { 0 }
    is_chosen = match (entry.work, entry.status) {
      (:decoding, :waiting) => fits
      (:decoding, _) => true
      (:search(_, _), :waiting) => fits and not is_blocked and awkward_share + share <= limit / 4
      (:search(_, _), _) => fits
    }

    if is_chosen {
      room -= entry.wanted
      awkward_share += share
    } else if entry.work is :search(_, _) and is_possible {
      is_blocked = true  // Otherwise smaller searches could keep it waiting for ever.
    }

    chosen.push(is_chosen)
  }

  chosen
}

// What doesn't fit even beside its own sections is tried all the same, since it would never start.
fn may_go_alone(asking: Entry, entries: [Entry], limit: Size) -> Bool {
  entries.sum(entry => if entry.caller == asking.caller { 0 } else { entry.held }) <= limit / 32
}
