// Every pair on one chart, laid out as a corner plot: a block for each two settings, with a mark
// for each pair of their values. A covered pair is a star, and is brighter the more jobs try it.
import browser
import icons { Icon }
import ../attention
import ../rules/space { Pair, Setting, Value }
import ../rules/survey { Standing }
import ../state
import ./names { pair_label }
import ./overflow { overflow }

// A mark's place: which of the values down the side, and which of those along the bottom.
data Spot { row: Int, column: Int }

// Each setting is paired only with those before it, so the first has no rows and the last no
// columns.
live down: List<Setting> =
  state.space.settings.slice(1, state.space.settings.size).map(it => it.list()) else []

live across: List<Setting> = state.space.settings.first_items(@down.size).list()

live rows = @down.flat_map(setting => setting.values)
live columns = @across.flat_map(setting => setting.values)

fn pair_at(spot: Spot) -> Pair? {
  (row, column) = (try @rows.get(spot.row), try @columns.get(spot.column))
  if try state.space.column_of(column.id) >= try state.space.column_of(row.id) { return none }
  Pair.between(row.id, column.id)
}

pub fn focus_mark(pair: Pair) { Window.focus("pair-{pair.low}-{pair.high}") }

// The arrow keys move the selection, and stop at the chart's edges.
fn press(event: KeyEvent, pair: Pair) {
  (first, second) = state.space.in_order(pair)
  row = @rows.find_where(value => value.id == second) else return
  column = @columns.find_where(value => value.id == first) else return
  spot = match event.key {
    "ArrowUp" => Spot { row: row - 1, column }
    "ArrowDown" => Spot { row: row + 1, column }
    "ArrowLeft" => Spot { row, column: column - 1 }
    "ArrowRight" => Spot { row, column: column + 1 }
    else => return
  }

  event.prevent_default()
  next = pair_at(spot) else return
  attention.select(next)
  focus_mark(next)
}

// The one mark that the Tab key stops at.
live tab_stop: Pair? = if attention.pair is some(pair) {
  pair
} else {
  state.space.all_pairs().first().map(it => it)
}

table scroll_directions(is_taller: Bool, is_wider: Bool) -> Text? {
  true  | true  => "down and sideways"
  true  | false => "down"
  false | true  => "sideways"
  false | false => none
}

pub view PairMap() {
  live size = overflow()

  <div class="scroller" on.mount={@size.watch(element)}>
    <div
      class="chart"
      role="group"
      aria-label="Map of pairs"
      style.--columns={max(@columns.size, 1)}
      style.--rows={max(@rows.size, 1)}
      style.--blocks={@across.size}
    >
      for i, setting in @down {
        <div class="band">
          <div class="side-labels">
            <span class="setting-name">{setting.name}</span>
            <div class="labels">
              for value in setting.values { <Label value={value} is_row={true}/> }
            </div>
          </div>
          for other in @across.first_items(i + 1) { <Block down={setting} across={other}/> }
        </div>
      }
      <div class="band foot">
        for setting in @across {
          <div class="foot-block">
            <div class="labels">
              for value in setting.values { <Label value={value} is_row={false}/> }
            </div>
            <span class="setting-name">{setting.name}</span>
          </div>
        }
      </div>
    </div>
  </div>
  <div class="key">
    if scroll_directions(@size.is_taller, @size.is_wider) is some(directions) {
      <small class="scroll-hint">
        <Icon name={icons.move}/>"Scroll {directions} for more pairs."
      </small>
    }
    <Legend/>
  </div>
}

view Label(value: Value, is_row: Bool) {
  live is_lit = if attention.spotlight is some(row) {
    row.pairs.any(pair => pair.has(value.id))
  } else if attention.pair is some(pair) {
    (column_id, row_id) = state.space.in_order(pair)
    value.id == if is_row { row_id } else { column_id }
  } else {
    false
  }

  <span class="label" class.lit={@is_lit}>{value.name}</span>
}

view Block(down: Setting, across: Setting) {
  <div class="block" style.--size={across.values.size}>
    for value in down.values {
      for other in across.values {
        if Pair.between(value.id, other.id) is some(pair) { <Mark pair={pair}/> }
      }
    }
  </div>
}

view Mark(pair: Pair) {
  live standing = state.surveyed.standing(state.space, pair)
  live label = "{pair_label(pair)}: {describe(@standing)}"
  live is_selected = attention.pair == pair

  <button
    id="pair-{pair.low}-{pair.high}"
    class="plain mark {look_of(@standing).name}"
    class.faded={attention.spotlight is some(row) and not row.pairs.has(pair)}
    class.own={attention.spotlight is some(row) and row.own.has(pair)}
    aria-label={@label}
    aria-pressed={@is_selected}
    data-tip={@label}
    tabindex={if @tab_stop == pair { 0 } else { -1 }}
    on.click={attention.select(if @is_selected { none } else { pair })}
    on.keydown={press(event, pair)}
  ></button>
}

fn describe(standing: Standing) -> Text {
  match standing {
    :covered(jobs) => jobs.with_noun("job", "jobs")
    :untried => "untried"
    :forbidden => "forbidden"
    :impossible => "impossible"
  }
}

table Look   | label: Str {
  untried    | "Untried"
  once       | "One job"
  several    | "Several"
  forbidden  | "Forbidden"
  impossible | "Impossible"
}

table look_of(standing: Standing) -> Look {
  :covered(1) => :once
  :covered(_) => :several
  :untried    => :untried
  :forbidden  => :forbidden
  :impossible => :impossible
}

view Legend() {
  <ul class="legend" aria-hidden="true">
    for look in Look.all {
      <li><span class="mark {look.name}"></span>{look.label}</li>
    }
  </ul>
}
