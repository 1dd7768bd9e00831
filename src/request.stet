// A call that has been read and checked.
import json
import ./condition { Condition }
import ./explanation { Reason, ban_on }
import ./lane
import ./memory { Need }
import ./protocol { Call, DeadlineMs, SectionName }
import ./section { Mistake, Names, Player, Section }

pub type Request {
  pub readonly name: SectionName,
  pub readonly section: Frozen<Section>,
  pub readonly conditions: List<Condition>,
  pub readonly question: Question,
  pub readonly deadline: Duration,
}
  claim if @question is :what_if(names) { ban_on(@section.players, names) is none }
  claim if @question is :forbidden(names, reason) { ban_on(@section.players, names) == reason }

// A pair that the rules forbid outright is explained without a search.
pub type Question = best_round | what_if(Names) | forbidden(Names, Reason)

pub spec fn pair_in(question: Question) -> Names? {
  match question {
    :best_round => none
    :what_if(names) | :forbidden(names, _) => names
  }
}

spec fn asks(
  request: Request,
  name: SectionName,
  roster: [Player],
  conditions: [Condition],
  pair: Names?,
  deadline_ms: DeadlineMs,
) -> Bool {
  request.name == name
    and is_permutation(request.section.players, roster.filter(player => player.is_active))
    and request.conditions == conditions
    and pair_in(request.question) == pair
    and request.deadline == Duration.from_ms(deadline_ms)
}

spec fn is_pair_from(roster: [Player], pair: Names?) -> Bool {
  names = pair else return true
  names[0] != names[1]
    and section.is_listed(roster, names[0])
    and section.is_listed(roster, names[1])
}

pub type Fault = bad_call(Text) | bad_section(SectionName, Mistake)

pub fn Fault.line(self) -> Text {
  match self {
    :bad_call(why) => protocol.error(:bad_call, why).line()
    :bad_section(name, mistake) => protocol.error(:bad_section, "{mistake}").line(name)
  }
}

pub fn Request.decode(line: [u8]) -> Request fails Fault {
  claim if succeeds and json.decode_strict<Call>(line) returns decoded {
    match decoded {
      :pair(sent) =>
        asks(result, sent.section, sent.players, sent.conditions, none, sent.deadline_ms)
      :what_if(sent) =>
        asks(result, sent.section, sent.players, sent.conditions, sent.pair, sent.deadline_ms)
    }
  }

  call = json.decode_strict<Call>(line) catch why { fail Fault.bad_call("{why}") }
  match take call {
    :pair(sent) => Request(sent.section, sent.players, sent.conditions, none, sent.deadline_ms)
    :what_if(sent) =>
      Request(sent.section, sent.players, sent.conditions, sent.pair, sent.deadline_ms)
  }
}

pub fn Request.new(
  name: SectionName,
  take roster: List<Player>,
  conditions: [Condition],
  pair: Names?,
  deadline_ms: DeadlineMs,
) -> Request fails Fault {
  claim succeeds
    == (section.is_sound(old roster)
      and condition.are_sound(conditions, old roster)
      and is_pair_from(old roster, pair))
  claim if succeeds {
    asks(result, name, old roster, conditions, pair, deadline_ms)
  }

  {
    ranked = Section(roster)
    condition.check(conditions, ranked)
    question: Question = if pair is some(names) {
      question_about(names, ranked)
    } else {
      :best_round
    }

    Request {
      name,
      section: Frozen.of(ranked),
      conditions: copy conditions,
      question,
      deadline: Duration.from_ms(deadline_ms),
    }
  } catch mistake {
    fail Fault.bad_section(name, mistake)
  }
}

fn question_about(names: Names, ranked: Section) -> Question fails Mistake {
  if names[0] == names[1] { fail Mistake.own_opponent(names[0]) }
  (some(one), some(other)) =
    (ranked.rank_of(names[0]), ranked.rank_of(names[1])) else return :forbidden(names, :inactive)
  if ranked.players[one].has_met(ranked.players[other]) { return :forbidden(names, :rematch) }
  :what_if(names)
}

// It's none if the call is answered at once, and so holds no memory while others run.
pub fn Request.memory_needed(self) -> Need? {
  search_count = match @question {
    :forbidden(_, _) => return none
    :best_round => 1
    :what_if(_) => 2
  }

  players = @section.players
  first_lane = lane.for_search(players.size, turns_taken: 0)
  if first_lane is :in_place and @conditions.is_empty() { return none }  // It needs no inquiry.
  Need {
    lane: first_lane,
    section: players.sum(player => 256 + player.games.sum(game => 48 + game.opponent.size))
      + @conditions.sum(each => 128 + each.ids().sum(id => 48 + id.size)),
    // A cost for every two players in each search, and as much again to work in.
    search: search_count * 16 * players.size.pow(2),
  }
}
