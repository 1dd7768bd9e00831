// What an arbiter can ask of a round, beyond the rules.
import json { Json }
import ./pairing { Board }
import ./section { Mistake, PlayerId, Section, knows }

const max_conditions = 200

pub type Conditions = List<Condition> where it.size <= max_conditions, "can be at most 200"

pub type Condition = apart(Apart) | color_limit(ColorLimit) | board(Board) | sit_out(SitOut)
pub Condition is Json { tag = :member("kind") }

// The lists are Frozen, because a search is copied for each slice of work.
pub data Apart { players: Frozen<List<PlayerId>> }
  where players.size >= 2, "must name at least two players"

// With no list, it covers everyone.
pub data ColorLimit { players: Frozen<List<PlayerId>>? = none }
  where (players?.size else 1) >= 1, "must name at least one player"

pub ColorLimit is Json { null_is_none = false }

pub data SitOut { player: PlayerId }

// The players that it names.
pub fn Condition.ids(self) -> Frozen<List<PlayerId>> {
  few: List<PlayerId> = match self {
    :apart(group) => return group.players
    :color_limit(limit) => if limit.players is some(listed) { return listed } else { [] }
    :board(fixed) => [fixed.white, fixed.black]
    :sit_out(chosen) => [chosen.player]
  }

  Frozen.of(few)
}

pub fn check(conditions: [Condition], ranked: Section) fails Mistake {
  if conditions.is_empty() { return }

  known = ranked.ids()
  for each in conditions {
    var named = Set<PlayerId>()
    for id in each.ids().value {
      if not known.has(id) { fail Mistake.not_listed(id) }
      if not named.add(id) { fail Mistake.named_twice(id) }
    }
  }
}
