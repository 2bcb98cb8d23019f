import test_tabs { BrowserTab, becomes_true, css, open_tab, wait }
import ../helpers {
  contributions, covered, enter, figures, job_minutes, job_rows, notices, open_rows, proposal_rows,
  show_tab,
}
import ../words { job_list }

with test_tabs

fn open_misspelled_plan() -> BrowserTab {
  open_rows("System,Python,Minutes\nLinux,3.11,20\nLinx,3.12,30\nWindows,3.11,50\nLinx,3.11,")
}

// `title` is the value's setting and name.
fn rename(tab: BrowserTab, title: Str, name: Str) {
  show_tab(tab, "Settings")
  enter(tab, "Name of {title}", name)
}

fn question(tab: BrowserTab) -> Text { tab.texts(css("dialog :is(h2, p)")).join(" ") }

fn values_of(tab: BrowserTab, setting: Str) -> List<Text> {
  rows = "[aria-label='Values of {setting}'] li"
  List.filled_by(
    tab.count(css(rows)),
    i => tab.value(css("{rows}:nth-child({i + 1}) input:not(.extra)")),
  )
}

test "a confirmed merge keeps the jobs and their times, and is one step of Undo" {
  tab = open_misspelled_plan()
  before = tab.stored(:local, "plan")
  expect figures(tab) == "4 of 6, 2 h 14 min" and job_minutes(tab) == "20 30 50 ~34"
  rename(tab, "System Linx", "linux")
  expect question(tab)
    == "Merge “Linx” into “Linux” in System? 2 jobs have “Linx”, and will have “Linux” instead."
  expect tab.stored(:local, "plan") == before

  tab.click("Merge")
  expect notices(tab) == ["Merged “Linx” into “Linux” in System."]
  expect values_of(tab, "System") == ["Linux", "Windows"] and figures(tab) == "3 of 4, 2 h"
  expect tab.texts(css(".foot .label")) == ["Linux", "Windows"]
  show_tab(tab, "Jobs")
  merged = job_rows(tab)
  expect merged == ["Linux 3.11", "Linux 3.12", "Windows 3.11", "Linux 3.11"]
  expect job_minutes(tab) == "20 30 50 ~20" and contributions(tab)[3] == "Spare"
  expect tab.texts(css(".proposed td:is(.setting, .minutes)")) == ["Windows", "3.12", "~40"]

  tab.click("Undo")
  expect job_rows(tab) == ["Linux 3.11", "Linx 3.12", "Windows 3.11", "Linx 3.11"]
  expect figures(tab) == "4 of 6, 2 h 14 min" and tab.stored(:local, "plan") == before
  show_tab(tab, "Settings")
  expect values_of(tab, "System") == ["Linux", "Linx", "Windows"]

  tab.click("Redo")
  expect question(tab) == "" and figures(tab) == "3 of 4, 2 h"
  tab.reload()
  expect job_rows(tab) == merged and job_minutes(tab) == "20 30 50 ~20"
}

test "a merge that's canceled changes nothing, and is asked about again" {
  tab = open_misspelled_plan()
  tab.reload()  // This forgets the import's step of Undo.
  before = tab.stored(:local, "plan")
  for answer in ["cancel", "escape", "enter"] {
    rename(tab, "System Linx", "Linux")
    expect question(tab).starts_with("Merge “Linx” into “Linux”")

    // The focus starts on Cancel, so that an Enter too many merges nothing.
    if answer == "cancel" { tab.click("Cancel") } else { tab.press(answer) }
    expect question(tab) == "" and tab.value("Name of System Linx") == "Linx"
    expect figures(tab) == "4 of 6, 2 h 14 min" and tab.stored(:local, "plan") == before
    expect tab.is_disabled("Undo") and notices(tab).is_empty()
  }
}

test "unfinished and invalid jobs are merged too, and keep their times and pins" {
  tab = open_misspelled_plan()
  tab.click("Pin job 4")
  for number in [5, 6] {
    tab.click("Add a job")
    enter(tab, "System of job {number}", "Linx")
  }

  enter(tab, "Python of job 6", "9.9")
  enter(tab, "Minutes of job 5", "7")
  enter(tab, "Minutes of job 6", "9")
  rename(tab, "System Linx", "Linux")
  expect question(tab).contains("? 4 jobs have “Linx”")
  tab.click("Merge")
  show_tab(tab, "Jobs")
  expect job_rows(tab)[4..] == ["Linux _", "Linux 9.9"]
  expect job_minutes(tab) == "20 30 50 ~20 7 9" and figures(tab) == "3 of 4, 2 h 16 min"
  expect contributions(tab)[0] == "Spare" and contributions(tab)[4..] == ["Unfinished", "Invalid"]
  expect tab.attribute("Pin job 4", "aria-pressed") == "true"
}

test "the value that stays keeps its own extra minutes and order" {
  tab = open_tab("/")
  rename(tab, "Format HDF5", "VOTable")
  expect question(tab).contains("? 3 jobs have “HDF5”")
  tab.click("Merge")
  expect values_of(tab, "Format") == ["FITS", "ASDF", "VOTable"]
  expect tab.value("Extra minutes for Format VOTable") == ""
  show_tab(tab, "Jobs")
  minutes = job_minutes(tab)
  expect [3, 7, 10].map(n => "{tab.value("Format of job {n}")} {minutes.words().list()[n - 1]}")
    == ["VOTable ~11", "VOTable ~14", "VOTable ~12"]
  expect figures(tab) == "61 of 82, 2 h 18 min"
}

test "a value that no job has can be merged" {
  tab = open_tab("/")
  show_tab(tab, "Settings")
  enter(tab, "New values of Format", "Zarr")
  expect covered(tab) == "64 of 106"
  rename(tab, "Format Zarr", "FITS")
  expect question(tab) == "Merge “Zarr” into “FITS” in Format? No job has “Zarr”."
  tab.click("Merge")
  expect figures(tab) == "64 of 94, 2 h 24 min"
}

test "a new case or another setting's name is a plain rename, and other taken names are refused" {
  tab = open_tab("/")
  rename(tab, "Format FITS", "fits")
  rename(tab, "Format ASDF", "Linux")
  expect question(tab) == "" and values_of(tab, "Format") == ["fits", "HDF5", "Linux", "VOTable"]
  enter(tab, "New values of Format", "hdf5")
  expect tab.texts(css("form [role=alert]")) == ["There's already one called “HDF5”."]
  enter(tab, "Name of setting Format", "python")
  expect notices(tab) == ["There's already one called “Python”."]
  expect tab.value("Name of setting Format") == "Format" and question(tab) == ""
  expect figures(tab) == "64 of 94, 2 h 24 min"
}

test "forbidden pairs carry over, and the question says which jobs that makes invalid" {
  // Windows can't run with s390x or arm64, and macOS can't with s390x. Job 10 is invalid already.
  (leaving, staying, carried, spoiled) = each(
    ("Windows", "macOS", " Its 2 forbidden pairs will carry over to “macOS”.", "Job 5"),
    ("macOS", "Windows", " Its 1 forbidden pair will carry over to “Windows”.", "Job 5"),
    ("Linux", "Windows", "", "Jobs 3 and 4"),
  )
  tab = open_tab("/")
  tab.click("Pin job 1")
  before = tab.stored(:local, "plan")
  rename(tab, "System {leaving}", staying)
  expect question(tab)
    .ends_with("instead.{carried} {spoiled} will then have a forbidden pair, and be invalid.")
  tab.click("Merge")
  show_tab(tab, "Jobs")
  results = contributions(tab)
  invalid = List.filled_by(9, i => i + 1).filter(number => results[number - 1] == "Invalid")
  expect job_list(invalid) == spoiled

  proposals = proposal_rows(tab).filter(row => row.starts_with(staying))
  expect not proposals.is_empty() and proposals.all(row => row.contains("x86-64"))
  tab.click("Undo")
  expect tab.stored(:local, "plan") == before
}

test "importing the old name adds it as a new value" {
  tab = open_misspelled_plan()
  rename(tab, "System Linx", "Linux")
  for step in ["Merge", "Import"] { tab.click(step) }
  tab.paste("Text to import", "System,Python\nLinx,3.11")
  tab.click("Add to my plan")
  show_tab(tab, "Settings")
  expect values_of(tab, "System") == ["Linux", "Windows", "Linx"]
}

test "nothing is merged if another tab changes the plan while the question is open" {
  first = open_misspelled_plan()
  rename(first, "System Linx", "Linux")

  // In this plan, the ids of Linux and Linx are those of macOS and Windows.
  second = open_rows("System,Python\nmacOS,3.11\nWindows,3.11")
  expect becomes_true(5s, () => covered(first) == "2 of 2")
  theirs = second.stored(:local, "plan")
  first.click("Merge")
  expect first.stored(:local, "plan") == theirs
  expect notices(first) == ["The plan has changed, so nothing was merged. Try again."]
}

test "a name that's entered by leaving its field is asked about too" {
  tab = open_misspelled_plan()
  show_tab(tab, "Settings")
  tab.type("Name of System Linx", " LINUX ")
  match each("tab", "click", "leave") {
    "tab" => tab.press("tab")
    "click" => tab.click("Name of System Windows")
    else => show_tab(tab, "Jobs")
  }

  expect figures(tab) == "4 of 6, 2 h 14 min"
  tab.click("Merge")
  expect figures(tab) == "3 of 4, 2 h"
  tab.press("ctrl+z")
  expect figures(tab) == "4 of 6, 2 h 14 min"
}

test "the question and its notice fit a phone, however long the names are" {
  name = "ubuntu_24_04_x86_64_".repeat(4)
  tab = open_rows("System,Python\n{name}a,3.11\n{name}b,3.11")
  tab.resize(360, 740)
  rename(tab, "System {name}b", "{name}a")
  expect question(tab).contains("? 1 job has") and not tab.overflows_horizontally(css("dialog"))
  tab.click("Merge")
  wait(1s)
  box = tab.bounding_box(css(".toast"))
  expect 0.0 <= box.x
    and box.x + box.width <= 360.0
    and not tab.overflows_horizontally(css(".toast"))
}

test "the largest plan keeps its 1,000 jobs and their times through a merge" {
  set_time_limit(240s)
  headings = List.filled_by(12, i => "S{i}").join(",")
  rows = List.filled_by(1000, n => "{List.filled(12, "v{n % 10}").join(",")},{n % 10}")
  tab = open_rows("{headings},Minutes\n{rows.join("\n")}")
  expect figures(tab) == "660 of 6,600, 75 h"
  rename(tab, "S0 v9", "v0")
  expect question(tab).contains("? 100 jobs have “v9”")
  tab.click("Merge")

  // The value had ten pairs with each of the other eleven settings.
  expect figures(tab) == "660 of 6,490, 75 h"
}

test "a click that enters the name and deletes the other value leaves nothing to merge" {
  tab = open_misspelled_plan()
  show_tab(tab, "Settings")
  tab.type("Name of System Linx", "Linux")
  tab.click("Delete System Linux")
  tab.click("Merge")
  expect notices(tab) == ["The plan has changed, so nothing was merged. Try again."]
  expect values_of(tab, "System") == ["Linx", "Windows"]
}
