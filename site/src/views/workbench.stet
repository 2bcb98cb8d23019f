// The tabs in which the plan is edited.
import widgets/tabs
import ../state
import ./bans { Bans }
import ./job_notes { JobNotes }
import ./job_table { JobTable }
import ./proposed { Proposed }
import ./settings { Settings }

pub table Section | title: Str {
  jobs            | "Jobs"
  settings        | "Settings"
  bans            | "Forbidden pairs"
}

var section = Section.jobs

pub fn show(next: Section) { @section = next }

fn count_in(part: Section) -> Int {
  match part {
    :jobs => state.jobs.size
    :settings => state.space.settings.size
    :bans => state.space.bans.size
  }
}

pub view Workbench() {
  <section class="panel stack">
    <tabs.Tabs
      id="plan"
      aria-label="Parts of the plan"
      items={Section.all}
      selected={@section}
      on.select={@section = value}
    >
      view label(item) {
        "{item.title} " <span class="count">"{count_in(item)}"</span>
      }
    </tabs.Tabs>
    <tabs.Panel id="plan" class="stack">
      match @section {
        :jobs => <Jobs/>
        :settings => <Settings/>
        :bans => <Bans/>
      }
    </tabs.Panel>
  </section>
  if @section == :jobs { <Proposed/> }
}

view Jobs() {
  if state.space.settings.is_empty() {
    <div class="empty">
      <p>"Begin with the settings that your jobs vary, such as the operating system."</p>
      <button class="primary" on.click={show(:settings)}>"Add settings"</button>
    </div>
  } else {
    <JobTable/>
    <JobNotes/>
  }
}
