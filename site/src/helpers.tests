// What the page tests share.
import test_tabs { BrowserTab, css }

// The jobs, each as its cells with a space between them. A blank cell is "_".
pub fn job_rows(tab: BrowserTab) -> List<Text> {
  settings = tab.texts(css(".typed th"))
    .filter(name => name is not ("Job" | "Only here" | "Minutes" | "Actions"))
  tab.texts(css(".typed td.job-number")).map(number => {
    cells = settings.map(setting => tab.value("{setting} of job {number}"))
    cells.map(cell => if cell.is_empty() { "_" } else { cell }).join(" ")
  })
}

pub fn covered(tab: BrowserTab) -> Text { tab.texts(css(".coverage .headline")).join("") }

pub fn running_time(tab: BrowserTab) -> Text { tab.texts(css(".time .headline strong")).join("") }

pub fn contributions(tab: BrowserTab) -> List<Text> { tab.texts(css("td.alone")) }

// Types in a field and presses Enter.
pub fn enter(tab: BrowserTab, label: Str, text: Str) {
  tab.type(label, text)
  tab.press("enter")
}
