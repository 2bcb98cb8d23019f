// What the page tests share.
import test_tabs { BrowserTab, css, open_tab }

// Opens the page, and imports this plan file.
pub fn open_file(file: Str) -> BrowserTab {
  tab = open_tab("/")
  tab.click("Import")
  tab.paste("Text to import", file)
  tab.click("Replace my plan")
  tab
}

// The jobs, each as its cells with a space between them. A blank cell is "_".
pub fn job_rows(tab: BrowserTab) -> List<Text> {
  settings = tab.texts(css(".typed th"))
    .filter(name => name is not ("Job" | "Only here" | "Minutes" | "Actions"))
  tab.texts(css(".typed td.job-number")).map(number => {
    cells = settings.map(setting => tab.value("{setting} of job {number}"))
    cells.map(cell => if cell.is_empty() { "_" } else { cell }).join(" ")
  })
}

pub fn covered(tab: BrowserTab) -> Text { tab.texts(css(".coverage .headline")).join("") }

pub fn running_time(tab: BrowserTab) -> Text { tab.texts(css(".time .headline strong")).join("") }

pub fn contributions(tab: BrowserTab) -> List<Text> { tab.texts(css("td.alone")) }

// What each toast says, without its button.
pub fn notices(tab: BrowserTab) -> List<Text> {
  tab.texts(css(".toast")).map(text => Text(text.strip_suffix(" ×") else text))
}

// Types in a field and presses Enter.
pub fn enter(tab: BrowserTab, label: Str, text: Str) {
  tab.type(label, text)
  tab.press("enter")
}

// The example's forbidden pairs, written out again so that the tests don't take the page's word.
pub const forbidden: List<Text> = [
  "macOS s390x", "Windows s390x", "Windows arm64", "s390x 3.12", "s390x 3.13", "3.13 1.26",
  "3.11 nightly",
]

// A row's pairs, each as two names with a space between them.
pub fn pairs_of(row: Str) -> List<Text> {
  names = row.split(' ').list()
  var pairs = List<Text>()
  for i, name in names {
    for other in names[i + 1..] { pairs.push("{name} {other}") }
  }

  pairs
}

pub fn is_allowed(row: Str) -> Bool {
  not row.contains("_") and not pairs_of(row).any(pair => forbidden.has(pair))
}

pub fn pairs_tried(rows: [Text]) -> Set<Text> {
  Set.of(rows.filter(row => is_allowed(row)).flat_map(row => pairs_of(row)))
}

pub fn proposal_rows(tab: BrowserTab) -> List<Text> {
  tab.texts(css(".proposed td.setting")).chunks(5).map(cells => cells.join(" "))
}

pub fn show_tab(tab: BrowserTab, title: Str) {
  place = ["Jobs", "Settings", "Forbidden pairs"].find(title) else panic("there's no such tab")
  tab.click(css("[role=tab]:nth-of-type({place + 1})"))
}
