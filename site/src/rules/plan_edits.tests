// Generated runs of edits to a plan, which has to stay sound and read back from its file.
import json
import ./coverage { Job }
import ./exports { to_csv }
import ./job_import { with_rows }
import ./naming { cell_for }
import ./plan { Plan, from_saved }
import ./plan_files { from_file, to_file }
import ./space { Ban, Pair, Setting, Space, Value }
import ./worlds { Name, sample_plan }

type Id = Int where 1 <= it <= 12

type Edit =
  | add_setting(Name)
  | rename_setting(Id, Name)
  | remove_setting(Id)
  | add_value(Id, Name)
  | rename_value(Id, Name)
  | merge_value(Id, Id)
  | remove_value(Id)
  | move_value(Id, Int)
  | forbid(Id, Id)
  | type_cell(Id, Id, Name)
  | add_job(Id, Id)
  | fill_blanks

fn apply(edit plan: Plan, change: Edit) {
  match change {
    :add_setting(name) => plan.add_setting(name.text)
    :rename_setting(id, name) => plan.rename_setting(id, name.text)
    :remove_setting(id) => plan.remove_setting(id)
    :add_value(id, name) => plan.add_value(id, name.text)
    :rename_value(id, name) => plan.rename_value(id, name.text)
    :merge_value(id, into) => plan.merge_value(id, into)
    :remove_value(id) => plan.remove_value(id)
    :move_value(id, place) => plan.move_value(id, place)
    :forbid(a, b) => if Pair.between(a, b) is some(pair) { plan.forbid(pair) }
    :type_cell(job, setting, name) => plan.type_cell(job, setting, name.text)
    :add_job(a, b) => plan.add_job([:chosen(a), :chosen(b)])
    :fill_blanks => plan.fill_blanks()
  }
}

test "after any edits, no cell is called mistyped wrongly, and the plan's file reads back" (
  edits: List<Edit>,
) {
  var edited = sample_plan()
  for change in edits {
    apply(edit edited, change) catch _ { continue }
    for job in edited.jobs {
      for i, setting in edited.space.settings {
        expect cell_for(setting, edited.space.text_of(job.cells[i])) == job.cells[i]
      }
    }
  }

  expect from_file(to_file(edited)) == edited
}

// A small plan's file, whose ids count up from `first`. The job shares its id with a value.
fn file_numbered(first: Int, next_id: Int) -> Text {
  ids = List.filled_by(5, n => first + n)
  linux = Value { id: ids[1], name: "Linux", extra_minutes: 3 }
  space = Space {
    settings: [
      Setting { id: ids[0], name: "OS", values: [linux, Value { id: ids[4], name: "macOS" }] },
      Setting { id: ids[2], name: "Python", values: [Value { id: ids[3], name: "3.10" }] },
    ],
    bans: [Ban { pair: Pair { low: ids[3], high: ids[4] }, reason: "No runners" }],
  }

  job = Job { id: ids[4], cells: [:chosen(ids[1]), :chosen(ids[3])], is_pinned: true }
  "\{\"next_id\":{next_id},\"budget\":60,\"space\":{json.encode(space)},\"jobs\":[{json.encode(job)}]}"
}

type Slack = Int where 0 <= it <= 9

test "however a file or a save is numbered, it's the same plan, and takes any edits" (
  unused: Slack,
  edits: List<Edit>,
) {
  last = Int.max_value() - unused
  first = each(Int.min_value(), -2, 1, 1 << 53, last - 5)
  text = file_numbered(first, each(first + 5, last))
  var read = if each(true, false) {
    from_file(text)
  } else {
    from_saved(text) else panic("it wasn't read")
  }

  expect to_csv(read) == "OS,Python,Minutes\nLinux,3.10,\n" and read.jobs[0].is_pinned
  expect read.minutes_left() == 52 and read.space.bans.size == 1
  ban = read.space.bans[0]
  expect [read.space.name_of(ban.pair.low), read.space.name_of(ban.pair.high), ban.reason]
    == ["3.10", "macOS", "No runners"]

  for change in edits {
    apply(edit read, change) catch _ { continue }
  }

  read = with_rows(read, "Compiler\ngcc\nclang\nicc\nmsvc\nnvcc").plan
  expect from_file(to_file(read)) == read
}
