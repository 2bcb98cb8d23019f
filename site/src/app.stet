import icons { Icon }
import widgets/toasts
import widgets/tooltips
import ./views/job_notes { JobNotes }
import ./views/job_table { JobTable }
import ./views/proposed { Proposed }
import ./views/sky { Sky }
import ./views/summary { Summary }

view Page() {
  <div class="app">
    <header class="top">
      <Icon name={icons.telescope}/>
      <hgroup>
        <h1>"Coverage Grid"</h1>
        <p class="wide-only">"Test every pair of settings, without testing every mix."</p>
      </hgroup>
    </header>
    <main class="workspace">
      <div class="stack">
        <Summary/>
        <section class="panel stack"><JobTable/><JobNotes/></section>
        <Proposed/>
      </div>
      <Sky/>
    </main>
    <toasts.ToastList/>
    <tooltips.Tooltips/>
  </div>
}
