// Keeps account of the server's memory. A search has a share, which it may be asked to give back
// for a while, and a long line has its room before it's read, and a share while it's decoded.
//
// The listener's reserve_memory doesn't do for this. It has one queue for easy and awkward sections
// alike, and a reservation ends with the first progress report.
import tasks
import server/slots
import ./lane { Lane }
import ./plan { Caller, Entry, Status }

// In bytes. A call that's waiting to search already holds its `section`.
pub data Need { lane: Lane, section: Size, search: Size }

pub type Refusal = too_large | full

pub type Ledger { limit: Size, entries: List<Entry> = [], last_ticket: Int = 0 }

pub shared port Memory = Ledger {
  join,
  join_line,
  count_turns,
  give_way,
  leave,
  status,
  is_crowded,
  room_for_lines,
}

// A call's place in the queue, and its share of memory while it has one. Dropping it gives both up.
pub unique type Place { ticket: Int } cleanup give_up(ticket)

const started = tasks.Notify.new()  // It has a key for each ticket.
const room_freed = tasks.Notify.new()

pub fn Ledger.new(limit: Size) -> Ledger { Ledger { limit } }

fn Ledger.join(edit self, need: Need, caller: Caller) -> Place fails Refusal {
  if need.section + need.search > @limit / 2 { fail Refusal.too_large }
  ticket = @add(caller, :search(need.lane, 0), need.section, need.search)
  if @is_turned_away(ticket) {
    @leave(ticket)
    fail Refusal.full
  }

  Place { ticket }
}

fn Ledger.join_line(edit self, bytes: Size, caller: Caller) -> Place {
  Place { ticket: @add(caller, :decoding, 0, bytes) }
}

fn Ledger.add(edit self, caller: Caller, work: plan.Work, held: Size, wanted: Size) -> Int {
  @last_ticket += 1
  @entries.push(Entry { ticket: @last_ticket, caller, work, held, wanted })
  @update()
  @last_ticket
}

fn Ledger.count_turns(edit self, ticket: Int, turns_taken: Size) {
  edit entry = @entry(ticket)
  :search(lane, _) = entry.work else panic("only a search takes turns")
  before = entry.standing()
  entry.work = :search(lane, turns_taken)
  if entry.standing() != before { @update() }
}

fn Ledger.give_way(edit self, ticket: Int) fails Refusal {
  @entry(ticket).status = :waiting
  @update()
  if @entry(ticket).standing() is :awkward and @is_turned_away(ticket) { fail Refusal.full }
}

fn Ledger.leave(edit self, ticket: Int) {
  @entries.retain(entry => entry.ticket != ticket)
  @update()
}

fn Ledger.status(self, ticket: Int) -> Status { @entry(ticket).status }

fn Ledger.entry(self, ticket: Int) -> edit Entry {
  @entries.first_where(entry => entry.ticket == ticket) else panic("every place has an entry")
}

fn Ledger.update(edit self) {
  plan.update(edit @entries, @limit, ticket => started.derive(ticket).wake_all())
}

// Only those who came earlier count, so making room for a later call never turns a search away. Nor
// do a batch's own calls, or a large one would be turned away even by an idle server. A call that
// may be easy is let in for as long as it can be held.
fn Ledger.is_turned_away(self, ticket: Int) -> Bool {
  asking = @entry(ticket)
  if asking.status is not :waiting { return false }
  ahead = @held_while_waiting(entry => entry.caller != asking.caller and entry.ticket < ticket)
  ahead > if asking.standing() is :awkward { @limit / 16 * 3 } else { @limit / 2 }
}

fn Ledger.held_while_waiting(self, counts: fn(Entry) -> Bool) -> Int {
  @entries.sum(entry => if entry.status is :waiting and counts(entry) { entry.held } else { 0 })
}

// Long calls are left unread while it's crowded, so it takes a flood of short ones to fill it.
fn Ledger.is_crowded(self) -> Bool { @held_while_waiting(_ => true) > @limit / 8 }

fn Ledger.room_for_lines(self) -> Size { @limit / 16 }

fn give_up(ticket: Int) {
  Memory.leave(ticket)
  room_freed.wake_all()
}

// Returns whether the work may start, after waiting up to `time` for that.
pub fn Place.wait_for_room(self, time: Duration) -> Bool {
  started.derive(@ticket).wait_until(time, () => Memory.status(@ticket) is not :waiting)
}

// A search asks this after each turn.
pub fn Place.is_in_the_way(self, turns_taken: Size) -> Bool {
  Memory.count_turns(@ticket, turns_taken)
  Memory.status(@ticket) is :giving_way
}

// Goes back to waiting. The search has to have dropped its graph.
pub fn Place.give_way(self) fails Refusal { Memory.give_way(@ticket) }

const longest_wait_to_read = 1m

// Runs `work` once there's room to read and decode a line of up to `size` bytes. Returns none if
// that takes too long, or the task is canceled.
pub fn with_room_to_read<R, E>(size: Size, work: fn() -> R fails E) -> R? fails E {
  until = Clock.monotonic() + longest_wait_to_read
  room = Memory.room_for_lines()
  try slots.run_when_free_by_size("lines of {size}", 4 * size, room, longest_wait_to_read, () => {
    has_room = room_freed.wait_until(until - Clock.monotonic(), () => not Memory.is_crowded())
    if has_room { some(work()) } else { none }
  })
}

// Runs `work` once decoding a line of `size` bytes fits beside the searches, or none is running.
// Returns none if that takes too long, or the task is canceled.
pub fn with_room_to_decode<R, E>(size: Size, work: fn() -> R fails E) -> R? fails E {
  // The line, its sections and a frozen copy of them were measured at up to 4.8 times its size.
  place = Memory.join_line(5 * size, tasks.current_unit())
  if place.wait_for_room(longest_wait_to_read) { some(work()) } else { none }
}
