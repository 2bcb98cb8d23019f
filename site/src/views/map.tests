import test_tabs { becomes_true, css, open_tab }
import ../helpers { enter, forbidden, is_allowed, job_rows, open_real_plan, pairs_of }

with test_tabs

const settings: List<(Text, List<Text>)> = [
  ("System", ["Linux", "macOS", "Windows"]),
  ("Processor", ["x86-64", "arm64", "s390x"]),
  ("Python", ["3.11", "3.12", "3.13"]),
  ("NumPy", ["1.26", "2.2", "nightly"]),
  ("Format", ["FITS", "HDF5", "ASDF", "VOTable"]),
]

// What a pair's mark should say, and its class.
fn expected(jobs: [Text], pair: Str) -> (Text, Text) {
  if forbidden.has(pair) { return ("forbidden", "forbidden") }
  if pair == "s390x nightly" { return ("impossible", "impossible") }
  match jobs.count(row => is_allowed(row) and pairs_of(row).has(pair)) {
    0 => ("untried", "untried")
    1 => ("1 job", "once")
    count => ("{count} jobs", "several")
  }
}

test "every mark is in its own row and column, and shows its pair's standing" {
  set_time_limit(120s)
  tab = open_tab("/")
  jobs = job_rows(tab)
  expect tab.count(css("button.mark")) == 102
  expect tab.texts(css(".label"))
    == settings[1..].flat_map(it => it.1) + settings[..4].flat_map(it => it.1)
  for band in 1..5 {
    for block in 0..band {
      (side, side_values) = settings[band]
      (foot, foot_values) = settings[block]
      for place in 0..side_values.size * foot_values.size {
        (row, column) =
          (side_values[place / foot_values.size], foot_values[place % foot_values.size])
        (words, look) = expected(jobs, "{column} {row}")
        mark = css(
          ".band:nth-child({band}) .block:nth-child({block + 2}) .{look}:nth-child({place + 1})"
        )
        expect tab.attribute(mark, "aria-label") == "{foot} {column} with {side} {row}: {words}"
      }
    }
  }
}

test "the map follows a change to a job" {
  tab = open_tab("/")
  expect tab.is_visible("System Linux with Format ASDF: untried")
  enter(tab, "Format of job 1", "ASDF")
  expect tab.is_visible("System Linux with Format ASDF: 1 job")
}

test "the arrow keys move from mark to mark, and stop at the edges" {
  tab = open_tab("/")
  tab.click("System Windows with Processor s390x: forbidden")
  for key in ["right", "down", "right"] { tab.press(key) }
  expect tab.attribute(css(".mark:focus"), "aria-label")
    == "Processor x86-64 with Python 3.11: 2 jobs"
  tab.press("up")
  expect tab.texts(css(".label.lit")) == ["3.11", "x86-64"]
}

test "the map says which ways it scrolls, for as long as it does" {
  set_time_limit(120s)
  tab = open_real_plan()
  for (width, height, hint) in [
    (1280, 800, "Scroll down and sideways for more pairs."),
    (1280, 1200, "Scroll sideways for more pairs."),
    (1600, 800, "Scroll down for more pairs."),
    (1600, 1200, ""),
  ] {
    tab.resize(width, height)
    expect becomes_true(2s, () => tab.texts(css(".sky .scroll-hint")).join("") == hint)
  }
}
