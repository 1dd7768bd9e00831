// Reads a line and decodes it. A long one takes its memory a step at a time, as it arrives.
import tasks
import server/listener { Connection, EndReason }
import ./entry { Work }
import ./estimates
import ./lane
import ./memory { Memory, Reservation }
import ./request { BadCall, Order }
import ./thresholds { short_line_size }

pub const max_line_size = 16 << 20

// A line isn't counted in the ledger until it's this long.
const uncounted_size = 32 << 10

const least_progress = 8 << 10
const stall_time = 500ms

const longest_wait = 1m  // for memory, at any one step
pub const longest_arrival = 5m

pub data OutOfMemory {}

// `at` is when the line would have arrived but for its waits for memory. Keep the `reservation`
// until the order has been served.
pub unique data Arrival { order: Order, at: MonotonicTime, reservation: Reservation }

pub fn next_order(edit connection: Connection) -> Arrival fails BadCall | OutOfMemory | EndReason {
  small: List<u8>? = connection.read_line(uncounted_size) catch :too_long { none }
  reservation = Memory.join_line(tasks.current_unit())
  (line, waited) = if take small is some(whole) {
    (whole, 0s)
  } else {
    gather(edit connection, reservation)
  }

  at = Clock.monotonic() - waited
  order = if line.size > short_line_size { decode_long(line, reservation) } else { decode(line) }
  reservation.settle(:serving, order.section_bytes())
  Arrival { order, at, reservation }
}

// Does what read_line does, but in a buffer whose size the ledger knows. It also returns how long
// it had to wait for memory.
fn gather(edit connection: Connection, reservation: Reservation) -> (List<u8>, Duration)
    fails EndReason {
  var line = LineBuffer {}, clock = SendingClock.start(), watch = StallWatch.from(0)
  loop {
    (size, is_last) = next_piece(connection.buffered())
    if size > line.spare_room() {
      clock.leave_out(() => line.make_room_for(size, reservation))
      watch = StallWatch.from(line.bytes.size)  // That wait wasn't the sender's doing.
    }

    line.bytes.extend(connection.buffered()[..size])
    connection.skip(size + Int(is_last))
    if is_last { return (line.finish(), clock.waited) }

    watch.see(line.bytes.size)
    if clock.elapsed() > longest_arrival { fail EndReason.idle }
    wait_for_more(edit connection, reservation, line.room, watch)
  }
}

// Returns how much of the input belongs to this line, and whether a newline follows that.
fn next_piece(input: [u8]) -> (Size, Bool) {
  if input.find('\n') is some(end) { (end, true) } else { (input.size, false) }
}

// `room` is what the ledger has allowed for it.
data LineBuffer { bytes: List<u8> = [], room: Size = uncounted_size }

const most_room = max_line_size + 1  // The one is for a CR.

fn LineBuffer.spare_room(self) -> Int { @room - @bytes.size }

// Doubles the room until `size` more bytes fit. A long line may have to wait for each step.
fn LineBuffer.make_room_for(edit self, size: Size, reservation: Reservation) fails EndReason {
  if @bytes.size + size > most_room { fail EndReason.too_long }
  while size > @spare_room() {
    more = if 2 * @room < max_line_size { @room } else { most_room - @room }
    if @room >= short_line_size { wait_for_room(reservation, :reading, more) }
    @room += more
    @bytes.reserve(@spare_room())
    reservation.settle(:reading, @room)
  }
}

fn LineBuffer.finish(take self) -> List<u8> fails EndReason {
  var line = take @bytes
  if line.ends_with("\r") { _ = line.pop() }
  if line.size > max_line_size { fail EndReason.too_long }
  line
}

// Times the sender, and so leaves out the time that the line has `waited` for memory.
data SendingClock { began: MonotonicTime, waited: Duration = 0s }

fn SendingClock.start() -> SendingClock { SendingClock { began: Clock.monotonic() } }

fn SendingClock.leave_out<E>(edit self, wait: fn() fails E) {
  before = Clock.monotonic()
  wait()
  @waited += Clock.monotonic() - before
}

fn SendingClock.elapsed(self) -> Duration { Clock.monotonic() - @began - @waited }

// A sender has stalled if the line hasn't grown by `least_progress` from this size by this time.
data StallWatch { size: Size, stalls_at: MonotonicTime }

fn StallWatch.from(size: Size) -> StallWatch {
  StallWatch { size, stalls_at: Clock.monotonic() + stall_time }
}

fn StallWatch.see(edit self, line_size: Size) {
  if line_size >= @size + least_progress { self = StallWatch.from(line_size) }
}

// Once the sender has stalled, the ledger may have them turned away.
fn wait_for_more(
  edit connection: Connection,
  reservation: Reservation,
  room: Size,
  watch: StallWatch,
) fails EndReason {
  left = watch.stalls_at - Clock.monotonic()
  if left > 0s {
    reservation.settle(:reading, room)
    if connection.wait_for_input_or(reservation.news(), left, () => false) is :input { return }
  }

  reservation.settle(:stalled, room)
  match connection.wait_for_input_or(
    reservation.news(),
    connection.idle_timeout,
    () => reservation.is_in_the_way(),
  ) {
    :input => if reservation.is_in_the_way() { fail EndReason.full }
    :condition_met => fail EndReason.full
    :timed_out => fail EndReason.idle
  }
}

// A line that doesn't seem to fit is still tried, since its estimate may be high. If memory then
// runs out, only this work is stopped, and the connection can be closed in good order.
fn decode_long(take line: List<u8>, reservation: Reservation) -> Order
    fails BadCall | OutOfMemory | EndReason {
  bytes = estimates.for_decoding(line)
  if Memory.would_endanger_calls(line.size + bytes) { fail OutOfMemory {} }
  wait_for_room(reservation, :decoding, bytes)

  // This frees the spare room. And near the limit, the runtime stops a task that owns this much.
  frozen = Frozen.of(take line)
  tasks.isolated(() => decode(frozen.value)) catch tasks.StopReport(report) {
    if report.reason is :memory { fail OutOfMemory {} }
    fail EndReason.stopped(report.reason)
  }
}

fn decode(line: [u8]) -> Order fails BadCall | EndReason {
  lane.for_line(line.size).compute(() => request.decode(line)) else fail why_turned_away()
}

fn wait_for_room(reservation: Reservation, work: Work, bytes: Size) fails EndReason {
  reservation.ask(work, bytes)
  if not reservation.wait_for_room(longest_wait) { fail why_turned_away() }
}

fn why_turned_away() -> EndReason {
  if tasks.is_canceled() { :draining } else { :full }
}
