// A section's players, and what they have played so far.
import json { Json }

pub const max_players = 2000
pub const max_score = 200

pub type PlayerId = Text where 1 <= it.size <= 100
pub type Names = [PlayerId; 2]

pub type Score = Decimal(1)
  where 0 <= it.units <= 10 * max_score and it.units % 5 == 0, "must be 0 to 200, in half points"

pub type Color = white | black

pub data Game { opponent: PlayerId, color: Color }

pub data Player {
  id: PlayerId,
  score: Score,
  games: List<Game> = [],  // oldest first
  has_sat_out: Bool = false,
  is_active: Bool = true,
}

pub Player is Json {
  has_sat_out as "sat_out"
  is_active as "active"
}

pub fn Player.half_points(self) -> Int { @score.units / 5 }

// It's `players.size` if none of them has this id.
pub spec fn seat_of(players: [Player], id: PlayerId) -> Int {
  claim 0 <= result <= players.size
  claim if result < players.size { players[result].id == id }
  claim every seat in 0..result { players[seat].id != id }

  players.find_where(player => player.id == id) else players.size
}

pub spec fn has_both(players: [Player], names: Names) -> Bool {
  seat_of(players, names[0]) < players.size and seat_of(players, names[1]) < players.size
}

// A game counts even if only one of its players lists it.
pub spec fn have_met(a: Player, b: Player) -> Bool { lists(a, b.id) or lists(b, a.id) }

pub spec fn lists(player: Player, opponent: PlayerId) -> Bool {
  any game in player.games { game.opponent == opponent }
}

pub fn Player.has_met(self, other: Player) -> Bool {
  claim result == have_met(self, other)

  @games.any(game => game.opponent == other.id) or other.games.any(game => game.opponent == @id)
}

// `players` has the active ones, highest score first.
pub type Section { pub readonly players: List<Player>, pub readonly inactive: List<PlayerId> }
  claim @players.size <= max_players and @players.all_distinct(player => player.id)
  claim every rank in 1..@players.size { @players[rank - 1].score >= @players[rank].score }

pub type Mistake =
  | too_many_players
  | listed_twice(PlayerId)
  | not_listed(PlayerId)
  | own_opponent(PlayerId)
  | named_twice(PlayerId)

pub Mistake is Shown {
  fn text(self) -> Text {
    match self {
      :too_many_players => "a section can list at most {max_players} players"
      :listed_twice(id) => "{id} is listed twice"
      :not_listed(id) => "{id} isn't in the list of players"
      :own_opponent(id) => "{id} can't be their own opponent"
      :named_twice(id) => "{id} is named twice in one condition"
    }
  }
}

pub spec fn is_listed(roster: [Player], id: PlayerId) -> Bool {
  any player in roster { player.id == id }
}

pub spec fn is_sound(roster: [Player]) -> Bool {
  roster.size <= max_players
    and roster.all_distinct(player => player.id)
    and every player in roster {
      every game in player.games {
        game.opponent != player.id and is_listed(roster, game.opponent)
      }
    }
}

pub spec fn knows(section: Section, id: PlayerId) -> Bool {
  is_listed(section.players, id) or section.inactive.has(id)
}

pub fn Section.new(take roster: List<Player>) -> Section fails Mistake {
  claim succeeds == is_sound(old roster)
  claim if succeeds {
    every id: PlayerId { knows(result, id) == is_listed(old roster, id) }
  }

  // Exactly the active players take part.
  claim if succeeds {
    is_permutation(result.players, (old roster).filter(player => player.is_active))
  }

  check_roster(roster)
  inactive = roster.filter(player => not player.is_active).map(player => player.id)
  roster.retain(player => player.is_active)
  roster.sort_by(player => -player.score.units)
  Section { players: roster, inactive }
}

// A listed player's index in `players`, or none if they aren't active.
pub fn Section.rank_of(self, id: PlayerId) -> Size? fails Mistake {
  claim succeeds == knows(self, id)
  claim if succeeds and result is some(rank) { @players.get(rank)?.id == id }
  claim if succeeds { (result else @players.size) == seat_of(@players, id) }

  rank = @players.find_where(player => player.id == id)
  if rank is none and not @inactive.has(id) { fail Mistake.not_listed(id) }
  rank
}

// Everyone who is listed, active or not.
pub fn Section.ids(self) -> Set<PlayerId> {
  claim every id: PlayerId { result.has(id) == knows(self, id) }

  Set.of(@players.map(player => player.id) + @inactive)
}

fn check_roster(roster: [Player]) fails Mistake {
  claim succeeds == is_sound(roster)

  if roster.size > max_players { fail Mistake.too_many_players }

  var ids = Set<PlayerId>()
  for done, player in roster {
    invariant every id: PlayerId { ids.has(id) == is_listed(roster[..done], id) }

    if not ids.add(player.id) { fail Mistake.listed_twice(player.id) }
  }

  for player in roster {
    for game in player.games {
      if game.opponent == player.id { fail Mistake.own_opponent(player.id) }

      // Skipping an unknown name would let a misspelling cause a rematch.
      if not ids.has(game.opponent) { fail Mistake.not_listed(game.opponent) }
    }
  }
}
