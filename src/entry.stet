// What the ledger knows of each line and search, and the order in which they get memory.
//
// Each of these words has one meaning here and in plan.stet.
// - A line is *long* if it's over `short_line_size`.
// - A search is *large* if its section has over 1,024 players, which is known before it begins.
// - A search is *awkward* once it has had 128 turns, whatever its size.
// - A search that's large or awkward runs in the *background*, and any other *may be easy*.
// - A search is *lasting* if it's large or has had 16 turns, so it won't soon free its section.
// - Only a lane is *heavy*.
import tasks
import ./lane { Lane }

// Each connection is a unit of work, which the calls of its batch share.
pub type Caller = tasks.UnitId

// In bytes. A call always holds its `section`, and its `bookmark` once it has given way. Its lane
// is the one that it starts in.
pub data Need { lane: Lane, section: Size, search: Size, bookmark: Size = 0 }

// A line that's `serving` holds the sections of its calls until they join.
pub type Work = reading | stalled | decoding | serving | search(Need, turns_taken: Size)

pub type Status = waiting | working | giving_way

// It has `held` bytes in any case, and the `wanted` ones too unless it's waiting.
pub data Entry {
  ticket: Int,
  caller: Caller,
  work: Work,
  held: Size,
  wanted: Size = 0,
  status: Status = :working,
  is_leading: Bool = false,  // See `may_follow` in plan.stet.
}

// How long a search has gone on.
pub type Age = untried | brief | slow | slower | awkward

// A search takes a turn or two to build its graph again, so it has only a few steps to go down.
pub table age_after(turns_taken: Size) -> Age {
  0..=3   => :untried
  0..=15  => :brief
  0..=63  => :slow
  0..=127 => :slower
  _       => :awkward
}

// A line takes no turns.
pub fn Entry.age(self) -> Age {
  if @work is :search(_, turns_taken) { age_after(turns_taken) } else { :untried }
}

pub fn Entry.is_search(self) -> Bool { @work is :search(_, _) }

// Only large sections start in the heavy lane.
pub fn Entry.is_large(self) -> Bool { @work is :search(need, _) and need.lane is :heavy }

pub fn Entry.is_lasting(self) -> Bool { @is_large() or @age() is :slow | :slower | :awkward }

pub fn Entry.has_sections(self) -> Bool { @work is :serving | :search(_, _) }

pub fn Entry.in_use(self) -> Int {
  if @status is :waiting { @held } else { @held + @wanted }
}

// These get memory in this order.
pub type Standing = line | may_be_easy | background | stalled

pub fn Entry.standing(self) -> Standing {
  match @work {
    :reading | :decoding | :serving => :line
    :search(_, _) => if @is_large() or @age() is :awkward { :background } else { :may_be_easy }
    :stalled => :stalled
  }
}

// The least goes first, and each field only settles ties in those above it.
data Rank is Ordered {
  standing: Int,
  age: Int = 0,
  weight: Int = 0,   // a search's lane, or the bytes that a stalled sender holds
  is_waiting: Bool,  // so nobody gives way to an equal
  arrival: Int,
}

// Background searches go in the order that they came. Of the others the newest goes first, or it
// would have to wait for a whole crowd to be found awkward or stalled.
fn Entry.rank(self, lets_brief_finish: Bool) -> Rank {
  newest_first = Rank {
    standing: Int(@standing()),
    is_waiting: @status is :waiting,
    arrival: -@ticket,
  }

  match @work {
    :reading | :decoding | :serving => newest_first
    :stalled => Rank { ..newest_first, weight: @held }
    :search(_, _) if @standing() is :background => Rank { ..newest_first, arrival: @ticket }
    :search(need, _) => {
      age: Age = if @age() is :brief and lets_brief_finish { :untried } else { @age() }
      Rank { ..newest_first, age: Int(age), weight: Int(need.lane) }
    }
  }
}

// While no search has turned out to be slow, brief ones are left to finish, which is quicker for
// them all.
pub fn sort_by_rank(edit entries: List<Entry>) {
  lets_brief_finish = not entries.any(each => each.is_lasting() and not each.is_large())
  entries.sort_by(each => each.rank(lets_brief_finish))
}
