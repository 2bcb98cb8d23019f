// The page as a whole. Each view's own tests are beside it.
import test_tabs { css, open_tab }
import ./helpers { covered, open_rows, show_tab }

with test_tabs

test "every tab fits a phone, and the map can take a wide window's whole width" {
  tab = open_tab("/")
  tab.resize(360, 740)
  for title in ["Jobs", "Settings", "Forbidden pairs"] {
    show_tab(tab, title)
    expect not tab.overflows_horizontally(css("html"))
  }

  tab.resize(1440, 900)
  expect tab.bounding_box(css(".sky")).width < 600.0
  tab.click("Enlarge the map")
  expect tab.bounding_box(css(".sky")).width > 1300.0
}

test "whatever is clicked or typed, the page doesn't panic or hang" {
  set_time_limit(240s)
  tab = open_tab("/")
  show_tab(tab, each("Jobs", "Settings", "Forbidden pairs"))
  tab.run_random_steps(60)
}

test "the largest plan is counted and gets its proposals" {
  set_time_limit(180s)
  headings = List.filled_by(12, i => "Setting {i}").join(",")
  rows = List.filled_by(10, n => List.filled(12, "v{n}").join(",")).join("\n")
  tab = open_rows("{headings}\n{rows}")

  // Twelve settings make 66 blocks of 100 pairs, and each of the ten jobs has one pair in each.
  expect covered(tab) == "660 of 6,600"
  expect tab.has_text(css(".effect"), "would cover every untried pair")
}
