// Puts an obstacle into the arbiter's words.
import ./matching/obstacle { Obstacle, Role }
import ./seating
import ./section { Player, PlayerId }

// Each group has an odd size, and its members can only be paired with each other or an outsider.
// There are fewer outsiders than groups. A none stands for the sit-out.
pub data Shortage { message: Text, groups: List<List<PlayerId?>>, outsiders: List<PlayerId?> }

pub fn Shortage.new(players: [Player], why: Obstacle) -> Shortage {
  groups = List.filled_by(why.group_count, number => ids_with(:group(number), players, why))
  outsiders = ids_with(:outsider, players, why)

  named = groups.map(group => "({names(group)})").join(", ")
  var message = if outsiders.is_empty() {
    "The odd-sized group {named} has nobody left to play outside it."
  } else {
    "The {groups.size} odd-sized groups {named} each need an opponent from outside, "
      + "and only have {outsiders.size} to share: {names(outsiders)}."
  }

  if why.roles.get(players.size) is some(:bystander) {
    message.add(" Nobody in a group may sit out again.")
  }

  Shortage { message, groups, outsiders }
}

fn ids_with(role: Role, players: [Player], why: Obstacle) -> List<PlayerId?> {
  why.members(role).map(seat => seating.id_at(players, seat))
}

fn names(ids: [PlayerId?]) -> Text { ids.map(id => "{id else "the sit-out"}").join(", ") }
