// Calls that have been read and checked.
import json
import ./condition { Condition }
import ./entry { Need }
import ./estimates
import ./explanation { Reason, ban_on }
import ./lane { Lane }
import ./protocol { Call, DeadlineMs, Incoming, SectionName }
import ./section { Mistake, Names, Player, Section }

pub type Request {
  pub readonly name: SectionName,
  pub readonly section: Frozen<Section>,
  pub readonly conditions: Frozen<List<Condition>>,
  pub readonly question: Question,
  pub readonly deadline: Duration,
}
  claim if @question is :what_if(names) { ban_on(@section.players, names) is none }
  claim if @question is :forbidden(names, reason) { ban_on(@section.players, names) == reason }

// A pair that the rules forbid outright is explained without a search.
pub type Question = best_round | what_if(Names) | forbidden(Names, Reason)

pub spec fn pair_in(question: Question) -> Names? {
  match question {
    :best_round => none
    :what_if(names) | :forbidden(names, _) => names
  }
}

spec fn asks(
  request: Request,
  name: SectionName,
  roster: [Player],
  conditions: [Condition],
  pair: Names?,
  deadline_ms: DeadlineMs,
) -> Bool {
  request.name == name
    and is_permutation(request.section.players, roster.filter(player => player.is_active))
    and request.conditions.value == conditions
    and pair_in(request.question) == pair
    and request.deadline == Duration.from_ms(deadline_ms)
}

spec fn is_pair_from(roster: [Player], pair: Names?) -> Bool {
  names = pair else return true
  names[0] != names[1]
    and section.is_listed(roster, names[0])
    and section.is_listed(roster, names[1])
}

spec fn is_sound(roster: [Player], conditions: [Condition], pair: Names?) -> Bool {
  section.is_sound(roster)
    and condition.are_sound(conditions, roster)
    and is_pair_from(roster, pair)
}

pub data BadCall { why: Text }
pub data BadSection { name: SectionName, mistake: Mistake }

pub type Checked = sound(Request) | unsound(BadSection)

// What one line asks for.
pub type Order = alone(Checked) | batch(List<Checked>)

// Whether this is the very call that was sent, and is refused only if it has a mistake.
spec fn stands_for(checked: Checked, call: Call) -> Bool {
  pair: Names? = if call is :what_if(sent) { sent.pair } else { none }
  (name, roster, conditions, deadline_ms) = match call {
    :pair(sent) => (sent.section, sent.players, sent.conditions, sent.deadline_ms)
    :what_if(sent) => (sent.section, sent.players, sent.conditions, sent.deadline_ms)
  }

  match checked {
    :sound(request) => is_sound(roster, conditions, pair)
      and asks(request, name, roster, conditions, pair, deadline_ms)
    :unsound(bad) => not is_sound(roster, conditions, pair) and bad.name == name
  }
}

pub fn decode(line: [u8]) -> Order fails BadCall {
  claim if json.decode_strict<Incoming>(line) returns decoded {
    succeeds and match decoded {
      :pair(sent) => result is :alone(checked) and stands_for(checked, :pair(sent))
      :what_if(sent) => result is :alone(checked) and stands_for(checked, :what_if(sent))
      :batch(sent) => result is :batch(checked)
        and checked.size == sent.calls.size
        and every index in 0..checked.size { stands_for(checked[index], sent.calls[index]) }
    }
  } else {
    fails
  }

  incoming = json.decode_strict<Incoming>(line) catch why { fail BadCall { why: "{why}" } }
  match take incoming {
    :pair(sent) => :alone(check(:pair(sent)))
    :what_if(sent) => :alone(check(:what_if(sent)))
    :batch(sent) => {
      var checked = List<Checked>()
      for call in take sent.calls { checked.push(check(call)) }
      :batch(checked)
    }
  }
}

fn check(take call: Call) -> Checked {
  claim stands_for(result, old call)

  asked = match take call {
    :pair(sent) => Request(sent.section, sent.players, sent.conditions, none, sent.deadline_ms)
    :what_if(sent) =>
      Request(sent.section, sent.players, sent.conditions, sent.pair, sent.deadline_ms)
  } catch bad {
    return :unsound(bad)
  }

  :sound(asked)
}

pub fn Request.new(
  name: SectionName,
  take roster: List<Player>,
  conditions: [Condition],
  pair: Names?,
  deadline_ms: DeadlineMs,
) -> Request fails BadSection {
  claim succeeds == is_sound(old roster, conditions, pair)
  claim if succeeds {
    asks(result, name, old roster, conditions, pair, deadline_ms)
  }

  {
    ranked = Section(roster)
    condition.check(conditions, ranked)
    question: Question = if pair is some(names) {
      question_about(names, ranked)
    } else {
      :best_round
    }

    Request {
      name,
      section: Frozen.of(ranked),
      conditions: Frozen.of(copy conditions),
      question,
      deadline: Duration.from_ms(deadline_ms),
    }
  } catch mistake {
    fail BadSection { name, mistake }
  }
}

fn question_about(names: Names, ranked: Section) -> Question fails Mistake {
  if names[0] == names[1] { fail Mistake.own_opponent(names[0]) }
  (some(one), some(other)) =
    (ranked.rank_of(names[0]), ranked.rank_of(names[1])) else return :forbidden(names, :inactive)
  if ranked.players[one].has_met(ranked.players[other]) { return :forbidden(names, :rematch) }
  :what_if(names)
}

pub fn Request.memory_needed(self) -> Need {
  players = @section.players
  (held, bookmark) = (@section_bytes(), estimates.for_bookmark(players))
  if @is_answered_at_once() {
    return Need { lane: :in_place, section: held, search: 0, bookmark }
  }

  search_count = if @question is :what_if(_) { 2 } else { 1 }
  Need {
    lane: @first_lane(),
    section: held,
    search: search_count * estimates.for_search(players),
    bookmark,
  }
}

// Such a call needs no lane and no memory to search in, and so never waits for either. Conditions
// may need an inquiry, however small the section is.
fn Request.is_answered_at_once(self) -> Bool {
  @question is :forbidden(_, _) or (@first_lane() is :in_place and @conditions.is_empty())
}

fn Request.first_lane(self) -> Lane { lane.for_search(@section.players.size, turns_taken: 0) }

fn Request.section_bytes(self) -> Size { estimates.for_section(@section, @conditions) }

pub fn Order.section_bytes(self) -> Size {
  match self {
    :alone(call) => call.section_bytes()
    :batch(calls) => calls.sum(call => call.section_bytes())
  }
}

fn Checked.section_bytes(self) -> Size {
  if self is :sound(asked) { asked.section_bytes() } else { 0 }
}
