// Shares the server's memory among the calls. A search holds its share until it ends, and a long
// line has its room before it's read, and a share of its own while it's decoded.
//
// The listener's reserve_memory doesn't do for this. It has one queue for easy and awkward sections
// alike, and a reservation ends with the first progress report.
import tasks
import server/slots
import ./lane { Lane }

// In bytes. A call that's waiting to search already holds its `section`.
pub data Need { lane: Lane, section: Size, search: Size }

fn Need.total(self) -> Int { @section + @search }

// A search starts if all the searches then fit under its lane's ceiling, so a heavier lane always
// leaves room for the lighter ones. The ceilings are low because, as measured, the helper threads
// stop running jobs side by side once about half of the limit is in use.
table ceiling(lane: Lane, limit: Size) -> Size {
  :heavy              | _ => limit / 4
  :medium             | _ => limit / 8 * 3
  :light or :in_place | _ => limit / 16 * 7
}

pub type Refusal = too_large | full

// Each connection is a unit of work, which the calls of its batch share.
pub type Caller = tasks.UnitId

data Entry { ticket: Int, need: Need, caller: Caller }

// A long line that has been read, and the bytes that it takes to decode it.
data Line { ticket: Int, bytes: Size, is_decoding: Bool = false }

pub type Ledger {
  limit: Size,
  running: List<Entry> = [],
  waiting: List<Entry> = [],  // oldest first
  lines: List<Line> = [],     // oldest first
  last_ticket: Int = 0,
}

pub shared port Memory = Ledger { join, join_line, leave, is_running, is_crowded, room_for_lines }

// A call's place in the queue, and then its share of memory. Dropping it gives that up.
pub unique type Place { ticket: Int } cleanup give_up(ticket)

const room_freed = tasks.Notify.new()

pub fn Ledger.new(limit: Size) -> Ledger { Ledger { limit } }

fn Ledger.join(edit self, need: Need, caller: Caller) -> Place fails Refusal {
  if need.total() > @limit / 2 { fail Refusal.too_large }
  @last_ticket += 1
  entry = Entry { ticket: @last_ticket, need, caller }
  if @has_room_for(need) and @next_in(need.lane) is none {
    @running.push(entry)
  } else if @is_full_for(caller) {
    fail Refusal.full
  } else {
    @waiting.push(entry)
  }

  Place { ticket: entry.ticket }
}

fn Ledger.join_line(edit self, bytes: Size) -> Place {
  @last_ticket += 1
  @lines.push(Line { ticket: @last_ticket, bytes })
  @start_decoding()
  Place { ticket: @last_ticket }
}

fn Ledger.leave(edit self, ticket: Int) {
  @running.retain(entry => entry.ticket != ticket)
  @waiting.retain(entry => entry.ticket != ticket)
  @lines.retain(line => line.ticket != ticket)

  // Lines go first, since they're soon decoded, and then the lightest lane.
  @start_decoding()
  for lane in Lane.all {
    while @next_in(lane) is some(next) and @has_room_for(@waiting[next].need) {
      @running.push(@waiting.remove(next))
    }
  }
}

fn Ledger.next_in(self, lane: Lane) -> Size? {
  @waiting.find_where(entry => entry.need.lane == lane)
}

fn Ledger.start_decoding(edit self) {
  for at in 0..@lines.size {
    if @in_use() == 0 or @can_add(@lines[at].bytes) { @lines[at].is_decoding = true }
  }
}

fn Ledger.held_by_lines(self) -> Int {
  @lines.sum(line => if line.is_decoding { line.bytes } else { 0 })
}

fn Ledger.in_use(self) -> Int { @running.sum(entry => entry.need.total()) + @held_by_lines() }

// The runtime stops tasks at about four fifths of the limit, and the calls that are waiting hold
// their sections or the start of their lines.
fn Ledger.can_add(self, bytes: Int) -> Bool { @in_use() + bytes <= @limit / 8 * 5 }

fn Ledger.has_room_for(self, need: Need) -> Bool {
  if @held_by_lines() > 0 and not @can_add(need.total()) { return false }
  @running.sum(entry => @share_for(entry.need)) + @share_for(need) <= ceiling(need.lane, @limit)
}

// A search that's too large for its lane's ceiling starts when no other is running.
fn Ledger.share_for(self, need: Need) -> Int { min(need.total(), ceiling(need.lane, @limit)) }

fn Ledger.is_running(self, ticket: Int) -> Bool {
  @running.any(entry => entry.ticket == ticket)
    or @lines.any(line => line.ticket == ticket and line.is_decoding)
}

fn Ledger.held_while_waiting(self) -> Int { @waiting.sum(entry => entry.need.section) }

// Long calls are left unread while it's crowded, so it takes a flood of short ones to fill it.
fn Ledger.is_crowded(self) -> Bool { @held_while_waiting() > @limit / 8 }

// A batch's own calls don't count, or a large one would be turned away even by an idle server.
fn Ledger.is_full_for(self, caller: Caller) -> Bool {
  @waiting.sum(entry => if entry.caller == caller { 0 } else { entry.need.section })
    > @limit / 16 * 3
}

fn Ledger.room_for_lines(self) -> Size { @limit / 16 }

fn give_up(ticket: Int) {
  Memory.leave(ticket)
  room_freed.wake_all()
}

// Returns whether the work may start, after waiting up to `time` for that.
pub fn Place.wait_for_room(self, time: Duration) -> Bool {
  room_freed.wait_until(time, () => Memory.is_running(@ticket))
}

const longest_wait_to_read = 1m

// Runs `work` once there's room to read and decode a line of up to `size` bytes. Returns none if
// that takes too long, or the task is canceled.
pub fn with_room_to_read<R, E>(size: Size, work: fn() -> R fails E) -> R? fails E {
  until = Clock.monotonic() + longest_wait_to_read
  room = Memory.room_for_lines()
  try slots.run_when_free_by_size("lines of {size}", 4 * size, room, longest_wait_to_read, () => {
    has_room = room_freed.wait_until(until - Clock.monotonic(), () => not Memory.is_crowded())
    if has_room { some(work()) } else { none }
  })
}

// Runs `work` once decoding a line of `size` bytes fits beside the searches, or none is running.
// Returns none if that takes too long, or the task is canceled.
pub fn with_room_to_decode<R, E>(size: Size, work: fn() -> R fails E) -> R? fails E {
  // The line, its sections and a frozen copy of them were measured at up to 4.8 times its size.
  place = Memory.join_line(5 * size)
  if place.wait_for_room(longest_wait_to_read) { some(work()) } else { none }
}
