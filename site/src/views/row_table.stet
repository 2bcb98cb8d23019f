// What the tables of jobs and of proposals share. Each row has a number, a cell for each setting,
// and then its pairs, its minutes and its buttons.
import browser
import fields
import icons { Icon }
import extra/data_table
import ../attention { Subject }
import ../rules/space { Setting }
import ../state
import ./overflow { overflow }

// In pixels. These columns stay in view while the settings scroll, and the style sheet places them
// by the widths that `RowTable` passes it.
const number_width = 64
const pairs_width = 112
const minutes_width = 100
const actions_width = 68

// A row needs the fields `number`, `pairs` and `minutes`, by which it's sorted.
pub fn columns_for(
  settings: [Setting],
  number_label: Str,
  pairs_label: Str,
  pairs_class: HtmlName,
) -> List<data_table.Column> {
  [data_table.column("number", number_label, width: number_width, cell_class: "job-number")].list()
    + settings.map(setting_column)
    + [
      data_table.column("pairs", pairs_label, width: pairs_width, cell_class: pairs_class),
      data_table.column("minutes", "Minutes", width: minutes_width, cell_class: "minutes"),
      data_table.actions_column("Actions", width: actions_width),
    ]
}

// The settings differ from plan to plan, so they aren't among a row's fields.
fn setting_column(setting: Setting) -> data_table.Column {
  data_table.column(
    "{setting.id}",
    setting.name,
    width: width_for(setting),
    cell_class: "setting",
    has_data: false,
  )
}

// Roughly enough pixels for the longest of a setting's names.
fn width_for(setting: Setting) -> data_table.Width {
  longest = setting.values.map(value => value.name.char_count()).max() else 0
  max(longest * 8 + 32, setting.name.char_count() * 8 + 22).clamp(76, 260)
}

// `setting_cell` draws a row's value, given the setting's position, and `other_cell` draws the
// rest, given the column's field. `subject` says what to show on the map while a row is pointed at.
pub view RowTable<T: fields.Fields + Owned + Copy>(
  table: data_table.table<T>,
  label: Str,
  subject: fn(T) -> Subject,
  setting_cell: view(T, Int),
  other_cell: view(T, Text),
  empty: Str = "",
  ...div,
) {
  live size = overflow()

  if @size.is_wider {
    <small class="scroll-hint muted">
      <Icon name={icons.move_horizontal}/>"Scroll the table sideways for the other settings."
    </small>
  }
  <data_table.Table
    table={table}
    label={label}
    empty={empty}
    class="jobs pin-first"
    cards={false}
    style.--number-width="{number_width}px"
    style.--pairs-width="{pairs_width}px"
    style.--minutes-width="{minutes_width}px"
    style.--actions-width="{actions_width}px"
    on.mount={@size.watch(element)}
    ...
  >
    view row(index, row) {
      <data_table.TableRow
        table={table}
        index={index}
        row={row}
        class.has-pair={has_selected_pair(subject(row.record))}
        on.pointerenter={attention.point_at(subject(row.record))}
        on.pointerleave={attention.point_at(none)}
        on.focusin={attention.focus_on(subject(row.record))}
        on.focusout={attention.focus_on(none)}
      >
        view cell(record, field) {
          if state.space.settings.find_where(setting => "{setting.id}" == field) is some(column) {
            // Only a phone shows this, where a row wraps and its cells aren't under their headings.
            <small class="cell-label">{state.space.settings[column].name}</small>
            setting_cell(record, column)
          } else {
            other_cell(record, field)
          }
        }
      </data_table.TableRow>
    }
  </data_table.Table>
}

// Whether the row is a job that covers the pair which is selected on the map.
fn has_selected_pair(subject: Subject) -> Bool {
  :job(id) = subject else return false
  pair = attention.pair else return false
  state.jobs.any(job => job.id == id and job.covers(state.space, pair))
}
