// What the page tests share.
import test_tabs { BrowserTab, css, open_tab, wait }
import ./rules/job_import { with_rows }
import ./rules/plan_files { to_file }
import ./rules/worlds { plan_of }

// Opens the page, and imports this plan file.
pub fn open_file(file: Str) -> BrowserTab {
  tab = open_tab("/")
  tab.click("Import")
  tab.paste("Text to import", file)
  tab.click("Replace my plan")
  tab
}

// Opens a plan with these settings, as `plan_of` takes them, and these rows as its jobs.
pub fn open_jobs(settings: [Str], rows: Str) -> BrowserTab {
  open_file(to_file(with_rows(plan_of(settings), rows).plan))
}

// Opens the page, and starts a new plan from these rows.
pub fn open_rows(rows: Str) -> BrowserTab {
  tab = open_tab("/")
  tab.click("Import")
  tab.click("Start a new plan from these rows")
  tab.paste("Text to import", rows)
  tab.click("Replace my plan")
  wait_for_notices_to_go(tab)
  tab
}

// Two of its five jobs are measured, and the last is unfinished. It takes 3 h 20 min.
pub fn open_measured_plan() -> BrowserTab {
  var plan = plan_of(["System Linux Windows", "Python 3.10 3.12", "Format FITS HDF5"])
  plan.set_extra_minutes(plan.space.settings[2].values[1].id, 2)
  rows = """
    System,Python,Format,Minutes
    Linux,3.10,FITS,20
    Windows,3.12,HDF5,61
    Linux,3.12,FITS,
    Windows,3.12,FITS,
    Linux,3.12,,
    """
  tab = open_file(to_file(with_rows(plan, rows).plan))
  wait_for_notices_to_go(tab)
  tab
}

// A real package's eight jobs, in seven settings, with a budget of eight hours.
pub fn open_real_plan() -> BrowserTab {
  rows = """
    os,arch,python,numpy,scipy,deps,format,Minutes
    ubuntu-latest,x86_64,3.11,1.24,1.10,oldest,FITS,22
    ubuntu-latest,x86_64,3.12,1.26,1.13,alldeps,FITS,41
    ubuntu-latest,x86_64,3.13,2.2,1.15,alldeps,ASDF,43
    ubuntu-latest,x86_64,3.13,dev,dev,minimal,HDF5,25
    ubuntu-latest,aarch64,3.12,2.0,1.13,minimal,FITS,58
    windows-latest,x86_64,3.12,2.2,1.15,alldeps,VOTable,66
    macos-latest,arm64,3.13,2.2,1.15,alldeps,Parquet,49
    macos-latest,x86_64,3.11,1.26,1.13,minimal,ECSV,35
    """
  tab = open_rows(rows)
  enter(tab, "Budget in minutes", "480")
  tab
}

// Each job's minutes as they're shown, with a space between them, as in "20 ~59".
pub fn job_minutes(tab: BrowserTab) -> Text {
  shown = tab.texts(css(".typed td.job-number")).map(number => {
    field = "Minutes of job {number}"
    if tab.value(field).is_empty() {
      tab.attribute(field, "placeholder") else ""
    } else {
      tab.value(field)
    }
  })

  shown.join(" ")
}

// The jobs, each as its cells with a space between them. A blank cell is "_".
pub fn job_rows(tab: BrowserTab) -> List<Text> {
  settings = tab.texts(css(".typed th"))
    .filter(name => name is not ("Job" | "Only here" | "Minutes" | "Actions"))
  tab.texts(css(".typed td.job-number")).map(number => {
    cells = settings.map(setting => tab.value("{setting} of job {number}"))
    cells.map(cell => if cell.is_empty() { "_" } else { cell }).join(" ")
  })
}

pub fn covered(tab: BrowserTab) -> Text { tab.texts(css(".coverage .headline")).join("") }

pub fn running_time(tab: BrowserTab) -> Text { tab.texts(css(".time .headline strong")).join("") }

// As in "64 of 94, 2 h 24 min".
pub fn figures(tab: BrowserTab) -> Text { "{covered(tab)}, {running_time(tab)}" }

pub fn forbidden_count(tab: BrowserTab) -> Text { tab.texts(css("[role=tab] .count"))[2] }

pub fn contributions(tab: BrowserTab) -> List<Text> { tab.texts(css("td.alone")) }

// What each toast says, without its button.
pub fn notices(tab: BrowserTab) -> List<Text> {
  tab.texts(css(".toast")).map(text => Text(text.strip_suffix(" ×") else text))
}

// How long a notice stays. One that warns of a loss, or asks for another look, stays longer.
const usual_notice = 5s
pub const long_notice = 10s

// Until it goes, a notice may cover a button, or be taken for the next step's.
pub fn wait_for_notices_to_go(tab: BrowserTab, lasting: Duration = usual_notice) {
  tab.hover(css("h1"))  // A notice stays for as long as the pointer rests on it.
  wait(lasting + 1s)
  expect notices(tab).is_empty()
}

pub fn click_elsewhere(tab: BrowserTab) { tab.click(css(".coverage")) }

// Types in a field and presses Enter.
pub fn enter(tab: BrowserTab, label: Str, text: Str) {
  tab.type(label, text)
  tab.press("enter")
}

// The example's forbidden pairs, written out again so that the tests don't take the page's word.
pub const forbidden: List<Text> = [
  "macOS s390x", "Windows s390x", "Windows arm64", "s390x 3.12", "s390x 3.13", "3.13 1.26",
  "3.11 nightly",
]

// A row's pairs, each as two names with a space between them.
pub fn pairs_of(row: Str) -> List<Text> {
  names = row.split(' ').list()
  var pairs = List<Text>()
  for i, name in names {
    for other in names[i + 1..] { pairs.push("{name} {other}") }
  }

  pairs
}

pub fn is_allowed(row: Str) -> Bool {
  not row.contains("_") and not pairs_of(row).any(pair => forbidden.has(pair))
}

pub fn pairs_tried(rows: [Text]) -> Set<Text> {
  Set.of(rows.filter(row => is_allowed(row)).flat_map(row => pairs_of(row)))
}

pub fn proposal_rows(tab: BrowserTab) -> List<Text> {
  tab.texts(css(".proposed td.setting")).chunks(5).map(cells => cells.join(" "))
}

pub fn show_tab(tab: BrowserTab, title: Str) {
  place = ["Jobs", "Settings", "Forbidden pairs"].find(title) else panic("there's no such tab")
  tab.click(css("[role=tab]:nth-of-type({place + 1})"))
}

// Another tab saves a new budget, and this one doesn't hear of it, as when it's asleep.
pub fn change_behind_its_back(tab: BrowserTab, budget: Int) {
  saved = tab.stored(:local, "plan") else panic("the tab has saved its plan")
  shown = "\"budget\":{tab.value("Budget in minutes")}"
  tab.store(:local, "plan", saved.replace(shown, "\"budget\":{budget}"), is_heard: false)
}
