// Roughly how many bytes a call takes, as measured. plan.stet shares out memory by these.
import ./condition { Condition }
import ./section { Player, PlayerId, Section }

// What each of these takes beyond the ids in it.
const per_player = 56
const per_game = 8
const per_condition = 128
const per_bookmarked_player = 88  // with their place in the best round so far

const per_id = 40            // beyond its text
const per_decoded_item = 36  // the most for an item of a list or an object, beyond its text

// A search has a cost for every two players, and as much again to work in.
const per_two_players = 16

fn for_id(id: PlayerId) -> Size { per_id + id.size }

fn for_player(player: Player) -> Size {
  per_player + for_id(player.id) + player.games.sum(game => per_game + for_id(game.opponent))
}

// What a call holds until it's answered.
pub fn for_section(ranked: Section, conditions: [Condition]) -> Size {
  ranked.players.sum(player => for_player(player))
    + ranked.inactive.sum(id => for_id(id))
    + conditions.sum(each => per_condition + each.ids().sum(id => for_id(id)))
}

pub fn for_search(players: [Player]) -> Size { per_two_players * players.size.pow(2) }

// What a search keeps while it's paused.
pub fn for_bookmark(players: [Player]) -> Size {
  players.sum(player => per_bookmarked_player + for_id(player.id))
}

// What decoding takes, beside the line itself.
pub fn for_decoding(line: [u8]) -> Size {
  line.size + per_decoded_item * line.count(byte => byte == ',')
}
