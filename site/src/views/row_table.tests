// The layout of the tables of jobs and of proposals.
import test_tabs { BrowserTab, css, open_blank_tab, open_tab }
import ../helpers { enter, job_rows, open_real_plan, open_rows }

with test_tabs

// Whether each of these elements is within the left and right edges of another.
fn are_within(tab: BrowserTab, selector: Str, frame: Str) -> Bool {
  (boxes, edges) = (tab.bounding_boxes(css(selector)), tab.bounding_box(css(frame)))
  not boxes.is_empty()
    and boxes.all(box => edges.x <= box.x and box.x + box.width <= edges.x + edges.width + 0.5)
}

test "in a wide table, each row's pairs, minutes and buttons are in view, and the settings scroll" {
  set_time_limit(120s)
  tab = open_real_plan()
  tab.resize(1280, 1800)
  expect tab.count(css("td.minutes")) == 8 + 23 and not tab.overflows_horizontally(css("html"))
  for table in [".jobs.typed", ".proposed .jobs"] {
    expect are_within(tab, "{table} tr[aria-rowindex] > :nth-last-child(-n + 3)", table)
    expect are_within(tab, "{table} button", table)
  }

  expect tab.texts(css(".panel .scroll-hint"))
    == List.filled(2, "Scroll the table sideways for the other settings.")

  // A cell that gets the focus comes out from under the columns that stay.
  (numbers, pairs) = (css(".typed th:first-child"), css(".typed th:nth-last-child(3)"))
  tab.focus("os of job 1")
  for key in List.filled(6, "tab") + List.filled(6, "shift+tab") {
    tab.press(key)
    (cell, left) = (tab.bounding_box(css("input:focus")), tab.bounding_box(numbers))
    expect left.x + left.width <= cell.x + 1.0
    expect cell.x + cell.width <= tab.bounding_box(pairs).x + 1.0
  }
}

test "the example's headings are whole at 1280 wide, and nothing is said to scroll" {
  tab = open_tab("/")
  tab.resize(1280, 800)
  expect tab.is_visible("Would add") and tab.count(css(".scroll-hint")) == 0
  for part in ["", " button", " button span"] {
    expect not tab.overflows_horizontally(css(".proposed th:nth-last-child(3){part}"))
  }
}

test "on a phone, each wrapped cell is labeled with its setting" {
  tab = open_tab("/")
  tab.resize(1280, 800)
  expect tab.texts(css(".cell-label")).is_empty()
  tab.resize(360, 4000)
  settings = ["System", "Processor", "Python", "NumPy", "Format"]
  for (table, rows) in [(".typed", 10), (".proposed", 9)] {
    expect tab.texts(css("{table} td.setting .cell-label")).chunks(5).map(it => it.join(" "))
      == List.filled(rows, settings.join(" "))
  }
}

// No cell of a job or a proposal is cut short or sticks out, and the page doesn't scroll sideways.
fn are_names_whole(tab: BrowserTab) -> Bool {
  ["td.setting", "td.setting > *", ".jobs", "html"].all(
    it => not tab.overflows_horizontally(css(it))
  ) and are_within(tab, "td.setting", ".workspace")
}

test "on a phone, names that differ only at the end can be told apart" {
  tab = open_rows(
    "Runner,Python\nubuntu-22.04,3.11\nubuntu-24.04,3.12\nwindows-2022,3.11\nwindows-2025,3.12"
  )
  tab.resize(360, 2400)
  expect job_rows(tab).size == 4 and tab.count(css(".proposed td.setting")) == 8
  expect are_names_whole(tab)
}

test "on a phone, a name of any length that fits the row is whole, in any column" {
  set_time_limit(180s)

  // A field's letters are larger on a touch screen, and the tabs share their plan.
  tab = open_blank_tab()
  if each(true, false) { tab.add_touch_screen() }
  (letter, longest) = each(("i", 48), ("0", 24), ("W", 15))
  lengths = [1, longest / 3, longest / 2, longest * 3 / 4, longest]
  rows = List.filled_by(
    5,
    n => List.filled_by(3, i => letter.repeat(lengths[(n + 2 * i) % 5])).join(","),
  )
  _ = open_rows("A,{letter.repeat(longest)},C\n{rows.join("\n")}")
  tab.visit("/")

  // Mistyped text has to be read too.
  enter(tab, "A of job 1", "{letter.repeat(longest - 1)}x")
  for width in [360, 412, 640] {
    tab.resize(width, 6000)
    expect tab.count(css(".proposed td.setting")) > 0 and are_names_whole(tab)
  }
}

test "on a phone, a name that's wider than the row doesn't make anything scroll sideways" {
  tab = open_rows("Runner,Python\n{"W".repeat(80)},3.11\nLinux,3.12")
  tab.resize(360, 2400)
  expect not tab.overflows_horizontally(css("html"))
    and not tab.overflows_horizontally(css(".jobs"))
  expect are_within(tab, "td.setting", ".workspace")
}
