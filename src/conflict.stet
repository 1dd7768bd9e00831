// Puts the conditions that are to blame into the arbiter's words.
import ./condition { Condition }
import ./section { PlayerId }

// `conditions` has positions in the arbiter's list.
pub data Conflict { message: Text, conditions: List<Size> }

pub fn Conflict.new(conditions: [Condition], blamed: [Size]) -> Conflict {
  claim result.conditions == blamed

  message = "No legal round keeps {described(conditions, blamed)}."
  Conflict { message, conditions: copy blamed }
}

pub fn described(conditions: [Condition], blamed: [Size]) -> Text {
  which = if blamed.size == 1 { "this condition" } else { "these conditions together" }
  "{which}: {blamed.map(at => wording(conditions[at])).join("; ")}"
}

fn wording(blamed: Condition) -> Text {
  match blamed {
    :apart(group) => "{names(group.players.value)} are kept apart"
    :color_limit(scope) => if scope.players is some(listed) {
      "every color need of 9 is met for {names(listed.value)}"
    } else {
      "every color need of 9 is met"
    }
    :board(fixed) => "{fixed.white} has White against {fixed.black}"
    :sit_out(chosen) => "{chosen.player} sits out"
  }
}

fn names(ids: [PlayerId]) -> Text {
  last = ids.size - 1
  if last == 0 { ids[0] } else { "{ids[..last].join(", ")} and {ids[last]}" }
}
