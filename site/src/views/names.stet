// How a value or a pair is named. Its setting is given too, since "2.2" says little by itself.
import ../rules/space { Pair, ValueId }
import ../state

pub fn setting_name(id: ValueId) -> Text {
  if state.space.column_of(id) is some(column) { state.space.settings[column].name } else { "" }
}

// For a label, as in "Python 3.13 with NumPy 1.26".
pub fn pair_label(pair: Pair) -> Text {
  (first, second) = state.space.in_order(pair)
  [first, second].map(id => "{setting_name(id)} {state.space.name_of(id)}").join(" with ")
}

pub view PairName(pair: Pair) {
  (first, second) = state.space.in_order(pair)

  <span class="pair-name">
    "{setting_name(first)} "
    <b>{state.space.name_of(first)}</b>
    " with {setting_name(second)} "
    <b>{state.space.name_of(second)}</b>
  </span>
}
