// Decides who has the server's memory when there isn't enough for everyone.
//
// Nobody can tell whether a section is awkward until it has been read, and searched for a while. So
// lines come first, and then whoever has had the fewest turns. A search that's in their way is
// asked to give way, and so is a sender who has stalled. entry.stet has that order and the words
// that are used here, and thresholds.stet has the sizes.
import ./entry { Entry, Need, Status, sort_by_rank }
import ./thresholds { Thresholds, short_line_size }

fn held_by(entries: [Entry], counts: fn(Entry) -> Bool) -> Int {
  entries.sum(entry => if counts(entry) { entry.held } else { 0 })
}

// For a while, a connection keeps some of the memory that its line was read into.
fn margin(entries: [Entry], sizes: Thresholds) -> Int {
  sizes.margin + short_line_size * entries.count(entry => not entry.is_search())
}

// Puts the entries in order, starts those whose turn it is, and asks those in their way to give
// way. `on_change` gets the ticket of each one whose status changes.
pub fn update(edit entries: List<Entry>, sizes: Thresholds, on_change: fn(Int)) {
  if entries.all(is_settled) { return }  // That's usual while only small calls are answered.

  // Whether a line may start depends on the others, so they start one at a time.
  var has_line_started = true
  while has_line_started {
    sort_by_rank(edit entries)
    pass_the_lead(edit entries, sizes)
    chosen = choose(entries, sizes)
    for at, edit entry in entries {
      status: Status = if chosen[at] { :working } else { :giving_way }
      if entry.status is :waiting or entry.status == status { continue }
      entry.status = status
      on_change(entry.ticket)
    }

    has_line_started = start_chosen(edit entries, chosen, sizes, on_change)
  }
}

// Whether it wants nothing, and has nothing that it could be asked to give up.
fn is_settled(entry: Entry) -> Bool {
  entry.status is :working
    and entry.wanted == 0
    and entry.work is not :stalled
    and not entry.is_leading
}

// Starts those that needn't wait for anyone to give way, and returns whether one was a line.
fn start_chosen(
  edit entries: [Entry],
  chosen: [Bool],
  sizes: Thresholds,
  on_change: fn(Int),
) -> Bool {
  is_clear = not entries.any(entry => entry.status is :giving_way)
  var free = sizes.budget - margin(entries, sizes) - entries.sum(entry => entry.in_use())
  for at, edit entry in entries {
    if entry.status is :waiting and chosen[at] and (is_clear or entry.wanted <= free) {
      entry.status = :working
      on_change(entry.ticket)
      if entry.standing() is :line { return true }
      free -= entry.wanted
    }
  }

  false
}

// Says which entries should be working, once the rest have given way. They're in order of rank, and
// each kind chooses from the room that those before it have left.
fn choose(entries: [Entry], sizes: Thresholds) -> List<Bool> {
  var room = Room(entries, sizes), chosen = List.filled(entries.size, false)
  choose_lines(entries, sizes, edit room, edit chosen)
  choose_searches(entries, sizes, edit room, edit chosen)
  choose_stalled_senders(entries, edit room, edit chosen)
  chosen
}

// The `whole` room is what would be free if every search gave way, and every stalled sender left.
data Room { whole: Int, left: Int, margin: Int }

fn Room.new(entries: [Entry], sizes: Thresholds) -> Room {
  whole = sizes.budget - held_by(entries, entry => entry.work is not :stalled)
  Room { whole, left: whole, margin: margin(entries, sizes) }
}

// Whatever comes first only has to be possible. The rest have to leave the margin, and `spared`
// bytes more.
fn Room.fits(self, size: Size, is_possible: Bool, spared: Int = 0) -> Bool {
  size == 0 or size + spared + @margin <= @left or (@left == @whole and is_possible)
}

// Whether it could have what it wants if it came first.
fn Room.is_possible(self, asking: Entry, entries: [Entry], sizes: Thresholds) -> Bool {
  asking.wanted <= @whole or may_go_alone(asking, entries, sizes)
}

// A line can't give way, so it's only a waiting one that may not be chosen.
fn choose_lines(entries: [Entry], sizes: Thresholds, edit room: Room, edit chosen: [Bool]) {
  sections = promised_to_sections(entries)
  lines_wait = is_queue_moving(entries, room.whole, sizes)
  for at, line in entries {
    if line.standing() is not :line { continue }
    chosen[at] = line.status is not :waiting
      or (not lines_wait
        and room.fits(line.wanted, room.is_possible(line, entries, sizes))
        and may_take_next_step(line, sections, entries, sizes))
    if chosen[at] { room.left -= line.wanted }
  }
}

// A waiting line wants either to be decoded or to grow.
fn may_take_next_step(line: Entry, sections: Int, entries: [Entry], sizes: Thresholds) -> Bool {
  if line.work is :decoding { return leaves_room_to_search(line.held, sections, sizes) }
  leaves_room_to_search(line.held + line.wanted, sections, sizes)
    and (line.is_leading or may_follow(line, entries, sizes))
}

fn choose_searches(entries: [Entry], sizes: Thresholds, edit room: Room, edit chosen: [Bool]) {
  // A sender who holds little isn't turned away just so that one more search can run at once.
  spared = min(held_by(entries, entry => entry.work is :stalled), sizes.spared_senders)

  var shares = Shares {}
  for at, search in entries {
    if not search.is_search() { continue }
    is_possible = room.is_possible(search, entries, sizes)
    chosen[at] = room.fits(search.wanted, is_possible, spared) and shares.allow(search, sizes)
    if chosen[at] {
      room.left -= search.wanted
      shares.add(search)
    } else if is_possible {
      shares.is_closed = true  // Otherwise smaller searches could keep it waiting for ever.
    }
  }
}

// The memory of the searches that have been chosen so far. Once it's closed, no more may start.
data Shares { background: Int = 0, easy: Int = 0, is_closed: Bool = false }

fn Shares.add(edit self, search: Entry) {
  if search.standing() is :background {
    @background += search.wanted
  } else {
    @easy += search.wanted
  }
}

fn Shares.allow(self, search: Entry, sizes: Thresholds) -> Bool {
  is_starting = search.status is :waiting
  if is_starting and @is_closed { return false }
  if search.standing() is :background {
    not is_starting or @background == 0 or @background + search.wanted <= sizes.background_searches
  } else {
    @easy == 0 or @easy + search.wanted <= sizes.easy_searches
  }
}

// One who isn't chosen is turned away.
fn choose_stalled_senders(entries: [Entry], edit room: Room, edit chosen: [Bool]) {
  for at, sender in entries {
    if sender.work is not :stalled { continue }
    chosen[at] = room.fits(sender.held, is_possible: sender.held <= room.whole)
    if chosen[at] { room.left -= sender.held }
  }
}

// What doesn't fit is tried all the same if waiting would gain it little. A line can't wait for
// other lines, since they're waiting for it.
fn may_go_alone(asking: Entry, entries: [Entry], sizes: Thresholds) -> Bool {
  in_the_way = if asking.is_search() {
    held_by(entries, entry => {
      entry.work is not :stalled and (entry.caller != asking.caller or entry.work is :serving)
    })
  } else {
    held_by(entries, Entry.has_sections)
  }

  in_the_way <= sizes.negligible
}

// Running out of memory can stop any task, so a line that's almost sure to isn't tried beside
// other calls.
pub fn would_endanger_calls(bytes: Size, entries: [Entry], sizes: Thresholds) -> Bool {
  bytes > sizes.hopeless_line and entries.any(entry => entry.has_sections())
}

// A line's size isn't known until it ends, so lines that all grew at once could fill the memory
// with none of them whole. Only the leading one can grow freely, and the others share a little
// room.
fn may_follow(asking: Entry, entries: [Entry], sizes: Thresholds) -> Bool {
  followers = entries.sum(entry => {
    growth = if entry.work is :reading and entry.status is :working { entry.wanted } else { 0 }
    is_follower = entry.work is :reading | :decoding and not entry.is_leading
    if is_follower and entry.held + growth > short_line_size { entry.held + growth } else { 0 }
  })

  size = asking.held + asking.wanted
  size <= sizes.one_follower and followers + size <= sizes.all_followers
}

// A line leads until it has been decoded, its sender stalls, or it has to wait for lasting
// searches.
fn pass_the_lead(edit entries: List<Entry>, sizes: Thresholds) {
  lasting = held_by(entries, Entry.is_lasting)
  for edit entry in entries {
    is_stuck = lasting > sizes.negligible and entry.held + entry.wanted + lasting > sizes.budget
    if entry.work is :stalled | :serving or is_stuck { entry.is_leading = false }
  }

  if entries.any(entry => entry.is_leading) { return }
  next = entries.find_where(entry => {
    entry.work is :reading and entry.status is :waiting and not may_follow(entry, entries, sizes)
  })

  if next is some(at) { entries[at].is_leading = true }
}

// The memory that sections hold, or soon will. Those that may be easy take turns, so they'll all
// need their bookmarks.
fn promised_to_sections(entries: [Entry]) -> Int {
  entries.sum(entry => match entry.work {
    :search(need, _) if not entry.is_large() => need.section + need.bookmark
    :search(_, _) | :serving => entry.held
    :decoding if entry.status is :working => entry.wanted
    :decoding | :reading | :stalled => 0
  })
}

// Sections can't give way, and nor can a line that has been read. So a line waits if it would leave
// no room to search them.
fn leaves_room_to_search(line_size: Size, sections: Int, sizes: Thresholds) -> Bool {
  sections <= sizes.negligible or sections + line_size / 2 <= sizes.sections_and_line
}

// While large sections are quickly being answered, long lines wait for them. Otherwise a day's
// worth that came at once would overfill the queue, and be turned away.
fn is_queue_moving(entries: [Entry], whole_room: Int, sizes: Thresholds) -> Bool {
  held_by(entries, Entry.is_large) > sizes.crowded_queue and entries.all(entry => {
    if not entry.is_large() { return not entry.is_lasting() }
    entry.age() is :untried | :brief | :slow and entry.wanted <= whole_room
  })
}

pub fn is_too_large(need: Need, sizes: Thresholds) -> Bool {
  need.search > 0 and need.section + need.search > sizes.largest_call
}

// A call that may be easy is let in while it can be held.
pub fn is_turned_away_on_joining(asking: Entry, entries: [Entry], sizes: Thresholds) -> Bool {
  if asking.status is not :waiting { return false }
  if asking.standing() is :background { return is_queue_full(asking, entries, sizes) }
  held_by(entries, entry => {
    is_ahead(entry, asking) and entry.caller != asking.caller and entry.status is :waiting
  }) > sizes.waiting_sections
}

pub fn is_turned_away_on_giving_way(asking: Entry, entries: [Entry], sizes: Thresholds) -> Bool {
  asking.status is :waiting
    and asking.standing() is :background
    and is_queue_full(asking, entries, sizes)
}

// One connection may overfill the queue, or a large batch would be turned away even by an idle
// server.
fn is_queue_full(asking: Entry, entries: [Entry], sizes: Thresholds) -> Bool {
  queue = entries.filter(entry => is_ahead(entry, asking) and entry.is_lasting())
  held_by(queue, _ => true) > sizes.full_queue
    and held_by(queue, entry => entry.caller != asking.caller) > sizes.negligible
}

// Only the asking search and those that came earlier count against it, so making room for a later
// call never turns a search away.
fn is_ahead(entry: Entry, asking: Entry) -> Bool {
  entry.is_search() and entry.ticket <= asking.ticket
}
