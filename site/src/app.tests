// The page as a whole. Each view's own tests are beside it.
import test_tabs { css, open_tab }
import ./helpers { covered, enter, open_rows, show_tab }

with test_tabs

test "README.md's first steps run as they're shown" {
  rows = """
    System,Python,Format,Minutes
    Linux,3.11,FITS,10
    Linux,3.12,HDF5,12
    macOS,3.12,FITS,20
    Windows,3.11,FITS,30
    """
  tab = open_rows(rows)
  show_tab(tab, "Forbidden pairs")
  tab.type("This value", "System Windows")
  tab.type("Can't run with", "Format HDF5")
  tab.click("Forbid")
  enter(tab, "Budget in minutes", "120")
  expect tab.texts(css(".headline")) == ["11 of 15", "1 h 12 min of 2 h"]

  show_tab(tab, "Jobs")
  expect tab.is_visible("2 more jobs would cover every untried pair, in about 43 min.")
  tab.click("Add all 2")
  expect tab.texts(css(".headline")) == ["15 of 15", "1 h 55 min of 2 h"]

  for step in ["Export", "Download"] { tab.click(step) }
  expect tab.downloads()[0].text().lines() == [
    "strategy:",
    "  matrix:",
    "    include:",
    `      - { "System": "Linux", "Python": "3.11", "Format": "FITS" }`,
    `      - { "System": "Linux", "Python": "3.12", "Format": "HDF5" }`,
    `      - { "System": "macOS", "Python": "3.12", "Format": "FITS" }`,
    `      - { "System": "Windows", "Python": "3.11", "Format": "FITS" }`,
    `      - { "System": "macOS", "Python": "3.11", "Format": "HDF5" }`,
    `      - { "System": "Windows", "Python": "3.12", "Format": "FITS" }`,
  ]
}

test "every tab fits a phone, and the map can take a wide window's whole width" {
  tab = open_tab("/")
  tab.resize(360, 740)
  for title in ["Jobs", "Settings", "Forbidden pairs"] {
    show_tab(tab, title)
    expect not tab.overflows_horizontally(css("html"))
  }

  tab.resize(1440, 900)
  expect tab.bounding_box(css(".sky")).width < 600.0
  tab.click("Enlarge the map")
  expect tab.bounding_box(css(".sky")).width > 1300.0
}

test "whatever is clicked or typed, the page doesn't panic or hang" {
  set_time_limit(240s)
  tab = open_tab("/")
  show_tab(tab, each("Jobs", "Settings", "Forbidden pairs"))
  tab.run_random_steps(60)
}

test "the largest plan is counted and gets its proposals" {
  set_time_limit(180s)
  headings = List.filled_by(12, i => "Setting {i}").join(",")
  rows = List.filled_by(10, n => List.filled(12, "v{n}").join(",")).join("\n")
  tab = open_rows("{headings}\n{rows}")

  // Twelve settings make 66 blocks of 100 pairs, and each of the ten jobs has one pair in each.
  expect covered(tab) == "660 of 6,600"
  expect tab.has_text(css(".effect"), "would cover every untried pair")
}
