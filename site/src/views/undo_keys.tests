import random
import test_tabs { BrowserTab, css, open_tab }
import ../helpers {
  click_elsewhere, enter, figures, job_minutes, open_jobs, running_time, show_tab,
}

with test_tabs

test "Ctrl+Z takes back a value that was picked, and leaves another job's time" {
  tab = open_tab("/")
  enter(tab, "Minutes of job 2", "25")
  tab.click("System of job 3")
  tab.click(css(".suggestions .name", text: "macOS"))
  tab.press("ctrl+z")
  click_elsewhere(tab)
  expect tab.value("System of job 3") == "Linux" and tab.value("Minutes of job 2") == "25"
  expect figures(tab) == "64 of 94, 5 h 14 min"
  tab.click("Redo")
  expect tab.value("System of job 3") == "macOS" and figures(tab) == "62 of 94, 5 h 18 min"
}

test "Ctrl+Z takes back a value that was entered, and the cell shows what the plan has" {
  tab = open_tab("/")
  enter(tab, "Minutes of job 1", "20")
  enter(tab, "System of job 1", each("Win", "Windows"))
  tab.press("ctrl+z")
  expect tab.value("System of job 1") == "Linux" and tab.value("Minutes of job 1") == "20"
  expect figures(tab) == "64 of 94, 4 h 24 min"

  undone = tab.stored(:local, "plan")
  tab.click("System of job 1")
  click_elsewhere(tab)
  expect tab.stored(:local, "plan") == undone and tab.value("System of job 1") == "Linux"

  tab.press_in("System of job 1", "ctrl+shift+z")
  expect tab.value("System of job 1") == "Windows" and job_minutes(tab).starts_with("~14 ")
  expect figures(tab) == "63 of 94, 2 h 30 min"
}

test "Ctrl+Z takes back typing that isn't yet kept, and nothing else" {
  tab = open_tab("/")
  enter(tab, "Minutes of job 2", "25")
  tab.type("System of job 3", "x")
  tab.press("ctrl+z")
  click_elsewhere(tab)
  expect tab.value("System of job 3") == "Linux" and tab.value("Minutes of job 2") == "25"
}

// One tab's fields. Between them, the tabs have each kind that shows a part of the plan. Any of
// these takes a digit, and none changes what another shows.
fn fields_in(part: Str) -> List<Text> {
  match part {
    "Jobs" => ["OS of job 1", "Minutes of job 2", "OS of job 3"]
    "Settings" => [
      css(".setting-card:first-child header input"),
      css("[aria-label='Values of Format'] li:first-child input:not(.extra)"),
      "Extra minutes for Format ASDF",
      "Base minutes",
    ]
    else => [css(".bans input"), "Budget in minutes"]
  }
}

// A plan with those fields, and nothing to undo.
fn open_fields(part: Str) -> BrowserTab {
  tab = open_jobs(
    ["OS Linux macOS", "Format FITS ASDF"],
    "OS,Format,Minutes\nLinux,FITS,\nLinux,ASDF,20\nmacOS,FITS,",
  )
  for step in ["OS macOS with Format ASDF", "Forbid this pair"] { tab.click(step) }
  tab.reload()
  show_tab(tab, part)
  tab
}

type Digit = Int where 0 <= it <= 3

type Step =
  | write(field: Digit, number: Digit)
  | write_and_enter(field: Digit, number: Digit)
  | go_to(field: Digit)
  | leave
  | undo_key
  | redo_key
  | browsers_redo_key
  | undo_key_in_dialog

// A plain model. Each version of the plan is what the fields show for it.
data Model { versions: List<List<Text>>, current: Int = 0, typing: (Int, Text)? = none }

fn Model.shown(self) -> List<Text> {
  var texts = copy @versions[@current]
  if @typing is some((field, text)) { texts[field] = text }
  texts
}

fn Model.keep(edit self) {
  next = @shown()
  @typing = none
  if next == @versions[@current] { return }
  @versions = @versions[..@current + 1] + [next]
  @current += 1
}

fn Model.go_to(edit self, field: Int) {
  if @typing is some((other, _)) and other != field { @keep() }
}

fn take_step(tab: BrowserTab, fields: [Text], edit model: Model, step: Step) {
  match step {
    :write(field, number) | :write_and_enter(field, number) => {
      (at, text) = (field % fields.size, "{number + 1}")
      tab.type(fields[at], text)
      model.go_to(at)
      model.typing = (at, text)
      if step is :write_and_enter(_, _) {
        tab.press("enter")
        model.keep()
      }
    }
    :go_to(field) => {
      tab.focus(fields[field % fields.size])
      model.go_to(field % fields.size)
    }
    :leave => {
      click_elsewhere(tab)
      model.keep()
    }
    :undo_key => {
      tab.press("ctrl+z")
      if model.typing.take() is none and model.current > 0 { model.current -= 1 }
    }
    :redo_key => {
      tab.press("ctrl+shift+z")
      if model.typing is none and model.current + 1 < model.versions.size { model.current += 1 }
    }
    :browsers_redo_key => tab.press("ctrl+y")
    :undo_key_in_dialog => {
      tab.click("Import")
      tab.press_in("Text to import", "ctrl+z")
      tab.click("Cancel")
      model.keep()
    }
  }
}

fn follow_model(part: Str, steps: [Step]) {
  (tab, fields) = (open_fields(part), fields_in(part))
  var model = Model { versions: [fields.map(field => tab.value(field))] }
  for step in steps {
    take_step(tab, fields, edit model, step)
    expect fields.map(field => tab.value(field)) == model.shown()
    expect tab.is_disabled("Undo") == (model.current == 0)
  }

  // What they show is what was saved.
  take_step(tab, fields, edit model, :leave)
  tab.reload()
  show_tab(tab, part)
  expect fields.map(field => tab.value(field)) == model.shown()
}

test "in each field, Ctrl+Z takes back its own typing first, and then the plan's changes" {
  set_time_limit(240s)
  (part, field) = each(
    ("Jobs", 0),
    ("Jobs", 1),
    ("Settings", 0),
    ("Settings", 1),
    ("Settings", 2),
    ("Settings", 3),
    ("Forbidden pairs", 0),
    ("Forbidden pairs", 1),
  )
  (here, there) = (Digit(field), Digit((field + 1) % 4))
  follow_model(part, [
    :write_and_enter(there, 0), :write_and_enter(here, 1), :write(here, 2), :redo_key, :undo_key,
    :undo_key, :undo_key, :browsers_redo_key, :redo_key, :write(here, 3), :redo_key, :undo_key,
    :redo_key, :undo_key_in_dialog, :browsers_redo_key,
  ])
}

fn drawn_step(edit rng: random.Rng) -> Step {
  (field, number) = (Digit(rng.below(4)), Digit(rng.below(4)))
  steps: List<Step> = [
    :write(field, number), :write_and_enter(field, number), :go_to(field), :leave, :undo_key,
    :undo_key, :redo_key, :browsers_redo_key, :undo_key_in_dialog,
  ]

  steps[rng.below(steps.size)]
}

// Each run opens a page in Chromium, so this takes a few long ones, where a parameter would give
// hundreds.
test "by a plain model, each field shows the plan, apart from what's being typed in it" {
  set_time_limit(240s)
  (part, seed) = each(("Jobs", 1), ("Jobs", 2), ("Settings", 3), ("Forbidden pairs", 4))
  var rng = random.new(seed)
  follow_model(part, List.filled_by(60, _ => drawn_step(edit rng)))
}

test "in a form, Ctrl+Z takes back what hasn't been sent, and then the plan's last change" {
  set_time_limit(120s)
  (part, field) = each(
    ("Settings", "New setting"),
    ("Settings", "New values of OS"),
    ("Forbidden pairs", "Reason"),
  )
  tab = open_fields(part)
  enter(tab, "Budget in minutes", "90")
  tab.type(field, "BSD")
  tab.press("ctrl+z")
  expect tab.value(field) == "" and tab.value("Budget in minutes") == "90"
  tab.press("ctrl+z")
  expect tab.value("Budget in minutes") == "" and tab.is_disabled("Undo")
  tab.press("ctrl+shift+z")
  expect tab.value(field) == "" and tab.value("Budget in minutes") == "90"
}

test "Ctrl+Z takes back minutes that were refused, and not the change before them" {
  tab = open_tab("/")
  for typed in ["25", "soon"] { enter(tab, "Minutes of job 2", typed) }
  tab.press("ctrl+z")
  expect tab.value("Minutes of job 2") == "25" and running_time(tab) == "5 h 14 min"
}

test "in the text to import, Ctrl+Z takes back just its own typing" {
  tab = open_tab("/")
  enter(tab, "Minutes of job 2", "25")
  tab.click("Import")
  tab.type("Text to import", "x")
  for _ in 0..3 { tab.press("ctrl+z") }
  expect tab.value("Text to import") == ""
  tab.click("Cancel")
  expect tab.value("Minutes of job 2") == "25" and running_time(tab) == "5 h 14 min"
}
