import test_tabs { BrowserTab, css, open_tab, wait }
import ../helpers {
  contributions, covered, enter, forbidden, forbidden_count, job_rows, long_notice, notices,
  running_time, show_tab, wait_for_notices_to_go,
}
import ../example

with test_tabs

fn open_settings() -> BrowserTab {
  tab = open_tab("/")
  show_tab(tab, "Settings")
  tab
}

test "a new setting leaves every job unfinished, until the blanks are filled in" {
  tab = open_settings()
  enter(tab, "New setting", "Compiler")
  expect tab.is_focused("New values of Compiler") and covered(tab) == "0 of 0"
  enter(tab, "New values of Compiler", "gcc, clang,")

  // Each of the two compilers pairs with the 16 other values.
  expect covered(tab) == "0 of 126" and tab.value("New values of Compiler") == ""
  show_tab(tab, "Jobs")
  tab.click("Fill in the blanks")
  expect job_rows(tab).map(row => row.ends_with("_")) == List.filled(9, false) + [true]
}

test "a name that's taken is refused, along with those typed beside it" {
  tab = open_settings()
  enter(tab, "New values of Format", "Zarr, fits")
  expect tab.texts(css("form [role=alert]")) == ["There's already one called “FITS”."]
  expect tab.value("New values of Format") == "Zarr, fits" and covered(tab) == "64 of 94"
  enter(tab, "New setting", "  ")
  expect tab.is_visible("A name can't be blank.") and tab.is_disabled("Undo")
}

test "renaming reaches the jobs, and a refused name goes back" {
  tab = open_settings()
  enter(tab, "Name of System Linux", "Ubuntu")
  enter(tab, "Name of System macOS", " ")
  expect tab.value("Name of System macOS") == "macOS"
  expect notices(tab) == ["A name can't be blank."]
  enter(tab, "Name of setting System", "OS")
  show_tab(tab, "Jobs")
  expect tab.value("OS of job 1") == "Ubuntu" and covered(tab) == "64 of 94"
}

test "deleting a value spoils its jobs, and deleting a setting takes its column" {
  tab = open_settings()
  tab.click("Delete Format ASDF")
  expect covered(tab) == "54 of 82"
  tab.click("Delete setting NumPy")
  show_tab(tab, "Jobs")
  expect job_rows(tab)[4] == "macOS arm64 3.12 ASDF" and contributions(tab)[4] == "Invalid"
  expect contributions(tab)[9] != "Invalid"
}

test "deleting a value says how many forbidden pairs went, and Undo brings them back" {
  tab = open_settings()
  tab.click("Delete Processor s390x")
  expect forbidden_count(tab) == "3"
  expect notices(tab) == ["4 forbidden pairs went with Processor s390x. Undo brings them back."]
  tab.click("Undo")
  expect forbidden_count(tab) == "7"
}

test "whatever is deleted, there's a notice just if forbidden pairs go, and it counts them" {
  set_time_limit(240s)
  tab = open_settings()
  setting = each(example.example_plan().space.settings)
  names = setting.values.map(value => value.name)
  deletions = [("setting {setting.name}", copy names)].list()
    + names.map(name => ("{setting.name} {name}", [name].list()))
  for (title, gone) in deletions {
    lost = forbidden.count(pair => pair.words().list().any(name => gone.has(name)))
    tab.click("Delete {title}")
    expect forbidden_count(tab) == "{7 - lost}"
    expect notices(tab) == match lost {
      0 => List<Text>()
      1 => ["1 forbidden pair went with {title}. Undo brings it back."]
      else => ["{lost} forbidden pairs went with {title}. Undo brings them back."]
    }

    tab.click("Undo")
    expect forbidden_count(tab) == "7"
    wait_for_notices_to_go(tab, lasting: long_notice)
  }
}

test "the estimates follow the base time and each value's extra minutes" {
  tab = open_settings()
  enter(tab, "Base minutes", "10")
  expect running_time(tab) == "2 h 44 min"
  enter(tab, "Extra minutes for System Windows", "")
  enter(tab, "Extra minutes for Format FITS", "1")
  expect running_time(tab) == "2 h 31 min"
}

test "values can be put in another order, which the map follows" {
  tab = open_settings()
  tab.focus(css("[aria-label='Values of System'] li:first-child > button"))
  for key in ["space", "down", "space"] { tab.press(key) }
  expect tab.texts(css(".foot .label"))[..3] == ["macOS", "Linux", "Windows"]
  expect covered(tab) == "64 of 94"
}
