// What there is to say about the jobs: which earn no coverage and why, and which can be removed.
import icons { Icon }
import unicode
import widgets/toasts
import ../rules/coverage { Job }
import ../rules/search
import ../rules/space { Setting }
import ../rules/wanted { Wanted }
import ../state
import ../words { duration, job_list, jobs_that }
import ./names { PairName }
import ./presses { JobsButton }

pub view JobNotes() {
  <Clashes/>
  for column, setting in state.space.settings { <UnknownValues column={column} setting={setting}/> }
  <Unfinished/>
  <Spare/>
}

view Clashes() {
  for i, ban in state.space.bans key i {
    numbers = state.numbers_where(job => ban.pair.is_in(job.cells))
    if numbers.is_empty() { continue }
    <div class="note mistake">
      <Icon name={icons.ban}/>
      <p>
        "{jobs_that(numbers, "has", "have")} "
        <PairName pair={ban.pair}/>
        ", which is forbidden. "
        <span class="muted">{ban.reason}</span>
      </p>
    </div>
  }
}

// The job numbers for each text in a column that names none of its values.
fn unknown_names(jobs: [Job], column: Int) -> List<(Text, List<Int>)> {
  var found = Map<Text, (Text, List<Int>)>()
  for i, job in jobs {
    if job.cells.get(column) is some(:unknown(name)) {
      found.get_or_insert(unicode.name_key(name), (name, [])).1.push(i + 1)
    }
  }

  found.values()
}

view UnknownValues(column: Int, setting: Setting) {
  for (name, numbers) in unknown_names(state.jobs, column) key name {
    <div class="note mistake">
      <Icon name={icons.circle_alert}/>
      <p>"{jobs_that(numbers, "has", "have")} “{name}”, which isn't a value of {setting.name}."</p>
      <button
        class="small"
        aria-label="Add {name} to {setting.name}"
        on.click={state.change_or_explain(plan => plan.add_value(setting.id, name))}
      >
        "Make it one"
      </button>
    </div>
  }
}

fn is_unfinished(job: Job) -> Bool { state.space.status(job.cells) == :unfinished }

fn can_finish(job: Job) -> Bool {
  search.finish(state.space, job.cells, Wanted(Set())) is :found(_)
}

fn fill_blanks() {
  dropped = state.change(plan => plan.fill_blanks()) else return
  if dropped == 0 { return }
  notice = if dropped == 1 {
    "1 time was dropped, since the page chose its job's values. Undo restores the blanks and the time."
  } else {
    "{dropped.with_commas()} times were dropped, since the page chose their jobs' values. Undo restores the blanks and the times."
  }

  toasts.show(notice, kind: :warning, duration: 10s)
}

view Unfinished() {
  live open = state.numbers_where(job => is_unfinished(job) and can_finish(job))
  live stuck = state.numbers_where(job => is_unfinished(job) and not can_finish(job))

  if not @open.is_empty() {
    <div class="note">
      <Icon name={icons.pencil}/>
      <p>
        "{jobs_that(@open, "is unfinished, and earns", "are unfinished, and earn")} no coverage yet."
      </p>
      <button class="small" on.click={fill_blanks()}>"Fill in the blanks"</button>
    </div>
  }
  if not @stuck.is_empty() {
    <div class="note mistake">
      <Icon name={icons.circle_alert}/>
      <p>"{jobs_that(@stuck, "has", "have")} blanks that no allowed values were found for."</p>
    </div>
  }
}

// This ends a sentence that begins "Removing it".
fn effect_of_removal(before: Int, after: Int) -> Text {
  if after == before {
    return "saves no time and loses no pair. The running time stays at {duration(before)}."
  }

  change = if after < before {
    "saves {duration(before - after)} and loses no pair"
  } else {
    "loses no pair, but adds {duration(after - before)}, since other jobs' estimates rise"
  }

  "{change}. The running time goes from {duration(before)} to {duration(after)}."
}

view Spare() {
  live numbers = state.numbers_where(job => state.spare.has(job))
  live effect = effect_of_removal(state.total_minutes, state.current.minutes_without(state.spare))

  fn remove() {
    count = @numbers.size
    if state.change(plan => plan.remove_spare_jobs()) is none { return }
    toasts.show("Removed {count.with_noun("job", "jobs")}, and lost no coverage.", kind: :success)
  }

  if @numbers.is_empty() { return }
  <div class="note saving">
    <Icon name={icons.scissors}/>
    if @numbers.size == 1 {
      <p>"{job_list(@numbers)} is spare. Removing it {@effect}"</p>
    } else {
      <p>"{job_list(@numbers)} are spare. Removing them together {@effect}"</p>
    }
    <JobsButton class="small" jobs={() => Set.of(state.spare.map(job => job.id))} on.act={remove()}>
      if @numbers.size == 1 { "Remove it" } else { "Remove all {@numbers.size}" }
    </JobsButton>
  </div>
}
