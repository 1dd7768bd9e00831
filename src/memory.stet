// Keeps account of the server's memory, and of who is waiting for it. plan.stet decides who gets
// it.
//
// The listener's reserve_memory doesn't do for this. It has one queue for easy and awkward sections
// alike, and a reservation ends with the first progress report.
import tasks
import ./entry { Caller, Entry, Need, Status, Work, age_after }
import ./plan
import ./thresholds { Thresholds }

pub type NoRoom = too_large | full

pub type Ledger { sizes: Thresholds, entries: List<Entry> = [], last_ticket: Int = 0 }

pub shared port Memory = Ledger {
  join,
  join_line,
  record_turns,
  give_way,
  ask,
  settle,
  leave,
  status,
  is_idle,
  would_endanger_calls,
}

// A search's or a line's entry in the ledger. Dropping it gives up its memory.
pub unique type Reservation { ticket: Int } cleanup Memory.leave(ticket)

const status_changed = tasks.Notify.new()  // It has a key for each ticket.

pub fn Ledger.new(limit: Size) -> Ledger { Ledger { sizes: Thresholds(limit) } }

fn Ledger.join(edit self, need: Need, caller: Caller) -> Reservation fails NoRoom {
  // The section was counted with its line until now.
  for edit entry in @entries {
    if entry.caller == caller and entry.work is :serving { entry.held -= need.section }
  }

  ticket = @add(caller, :search(need, 0), need.section)
  if plan.is_too_large(need, @sizes) {
    @leave(ticket)
    fail NoRoom.too_large
  }

  @ask(ticket, :search(need, 0), need.search)
  if plan.is_turned_away_on_joining(@entry(ticket), @entries, @sizes) {
    @leave(ticket)
    fail NoRoom.full
  }

  Reservation { ticket }
}

fn Ledger.join_line(edit self, caller: Caller) -> Reservation {
  Reservation { ticket: @add(caller, :reading, 0) }
}

fn Ledger.add(edit self, caller: Caller, work: Work, held: Size) -> Int {
  @last_ticket += 1
  @entries.push(Entry { ticket: @last_ticket, caller, work, held })
  @last_ticket
}

fn Ledger.record_turns(edit self, ticket: Int, turns_taken: Size) {
  edit entry = @entry(ticket)
  :search(need, before) = copy entry.work else panic("only a search takes turns")
  entry.work = :search(need, turns_taken)
  if age_after(turns_taken) != age_after(before) { @update() }
}

fn Ledger.give_way(edit self, ticket: Int) fails NoRoom {
  edit entry = @entry(ticket)
  :search(need, _) = copy entry.work else panic("only a search gives way and waits")
  entry.held = need.section + need.bookmark
  entry.status = :waiting
  @update()
  if plan.is_turned_away_on_giving_way(@entry(ticket), @entries, @sizes) { fail NoRoom.full }
}

fn Ledger.ask(edit self, ticket: Int, work: Work, wanted: Size) {
  edit entry = @entry(ticket)
  entry = Entry { ..entry, work, wanted, status: if wanted > 0 { :waiting } else { :working } }
  @update()
}

fn Ledger.settle(edit self, ticket: Int, work: Work, held: Size) {
  @entry(ticket).held = held
  @ask(ticket, work, 0)
}

fn Ledger.leave(edit self, ticket: Int) {
  @entries.retain(entry => entry.ticket != ticket)
  @update()
}

fn Ledger.status(self, ticket: Int) -> Status { @entry(ticket).status }

fn Ledger.is_idle(self) -> Bool { @entries.is_empty() }

fn Ledger.would_endanger_calls(self, bytes: Size) -> Bool {
  plan.would_endanger_calls(bytes, @entries, @sizes)
}

fn Ledger.entry(self, ticket: Int) -> edit Entry {
  @entries.first_where(entry => entry.ticket == ticket) else panic("every reservation has an entry")
}

fn Ledger.update(edit self) {
  plan.update(edit @entries, @sizes, ticket => status_changed.derive(ticket).wake_all())
}

// It's woken when the reservation gets its memory, or is asked to give way.
pub fn Reservation.news(self) -> tasks.Notify { status_changed.derive(@ticket) }

// Returns whether the work may start, after waiting up to `time` for that.
pub fn Reservation.wait_for_room(self, time: Duration) -> Bool {
  @news().wait_until(time, () => Memory.status(@ticket) is not :waiting)
}

// Whether another call needs this memory more.
pub fn Reservation.is_in_the_way(self) -> Bool { Memory.status(@ticket) is :giving_way }

pub fn Reservation.record_turns(self, turns_taken: Size) {
  Memory.record_turns(@ticket, turns_taken)
}

// A search goes back to waiting, once it has dropped its graph.
pub fn Reservation.give_way(self) fails NoRoom { Memory.give_way(@ticket) }

// A line begins to wait for more memory than it holds.
pub fn Reservation.ask(self, work: Work, wanted: Size) { Memory.ask(@ticket, work, wanted) }

// A line says what it holds, and that it wants no more for now.
pub fn Reservation.settle(self, work: Work, held: Size) { Memory.settle(@ticket, work, held) }
