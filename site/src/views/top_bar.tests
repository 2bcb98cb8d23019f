import test_tabs { css, open_blank_tab, open_tab }
import ../helpers { covered, enter, running_time, show_tab }

with test_tabs

test "a plan is built from nothing" {
  tab = open_tab("/")
  tab.click("New")
  tab.click("A blank plan")
  expect covered(tab) == "0 of 0" and running_time(tab) == "0 min"
  expect tab.is_visible("The map appears once two settings have values.")
  show_tab(tab, "Jobs")
  tab.click("Add settings")
  for (name, values) in [("OS", "Linux, macOS"), ("CPU", "x86, arm"), ("Format", "FITS, HDF5")] {
    enter(tab, "New setting", name)
    enter(tab, "New values of {name}", values)
  }

  show_tab(tab, "Jobs")
  expect covered(tab) == "0 of 12" and tab.has_text(css(".typed"), "There are no jobs yet.")
  tab.click("Add all 4")
  expect covered(tab) == "12 of 12" and running_time(tab) == "20 min"
}

test "it asks before replacing someone's own work" {
  tab = open_tab("/")
  expect tab.is_visible("Example plan")
  tab.click("Delete job 3")
  expect not tab.is_visible("Example plan")
  for (answer, coverage) in [("Cancel", "54 of 94"), ("Replace", "64 of 94")] {
    tab.click("New")
    tab.click("The astronomy example")
    tab.click(answer)
    expect covered(tab) == coverage
  }
}

test "the title stays clear of the buttons, and on a phone a tap on Undo takes back a change" {
  set_time_limit(120s)

  // The buttons are larger on a touch screen.
  tab = open_blank_tab()
  if each(true, false) { tab.add_touch_screen() }
  tab.visit("/")
  for width in [320, 360, 390, 412, 432, 433, 640, 641, 768, 1280] {
    tab.resize(width, 740)
    (title, buttons) = (tab.bounding_box(css("h1")), tab.bounding_boxes(css(".top > button")))
    expect buttons.size == 5 and not buttons.any(button => button.overlaps(title))
    expect not tab.overflows_horizontally(css("h1")) and not tab.overflows_horizontally(css(".top"))
  }

  tab.resize(360, 740)
  tab.tap("Delete job 3")
  expect covered(tab) == "54 of 94"
  tab.tap("Undo")
  expect covered(tab) == "64 of 94"
}
