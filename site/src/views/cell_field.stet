// One cell of a job: a field to type a value in, with a list of suggestions under it.
import browser
import widgets/combobox
import widgets/toasts
import ../rules/coverage { Job }
import ../rules/space { Setting }
import ../rules/suggestions { Fit, matching, suggest, wanted_from }
import ../state
import ./typing { typing }

pub fn focus_cell(job_id: Int, column: Int) { Window.focus("cell-{job_id}-{column}") }

pub view CellField(job: Job, number: Int, column: Int, setting: Setting) {
  var is_focused = false
  var field: HTMLInputElement? = none

  live entry = typing(on.keep: set_cell(value))
  live cell = job.cells.get(column) else :blank
  live is_wrong = @cell is :unknown(_)
    or (@cell is :chosen(id) and state.space.clashes(job.cells).any(ban => ban.pair.has(id)))
  live options = if @is_focused and column < job.cells.size {
    wanted = wanted_from(state.space, state.surveyed, job)
    matching(suggest(state.space, wanted, job, column), @entry.text else "")
  } else {
    []
  }

  // Once something is typed, Enter or Tab takes the best match.
  live is_searching = @entry.text is some(text) and not text.is_blank()
  live list = combobox.choices(
    @options,
    mode: if @is_searching { :auto_highlight } else { :suggest },
    on.pick: pick(value.value.name),
  )

  fn set_cell(text: Str) {
    (job_id, setting_id) = (job.id, setting.id)
    if state.change(plan => plan.type_cell(job_id, setting_id, text)) is some(some(dropped)) {
      toasts.show(
        "Job {number} changed, so its time of {dropped.with_commas()} min was dropped. Undo restores both.",
        kind: :warning,
        duration: 10s,
      )
    }
  }

  fn pick(name: Str) {
    set_cell(name)
    @entry.drop()
  }

  fn press(event: KeyEvent) {
    // The list goes first, so that Enter picks the best match and doesn't keep the bare text.
    _ = @list.press(event)
    @entry.press(event)

    // Escape closes the list, and so gives up the search that was typed for it.
    if event.key == "Escape" { @entry.drop() }

    // The list's own `:in_text` mode would pick on Tab too, but it keeps the focus in the cell.
    if event.key == "Tab" and @is_searching and @list.active is some(index) { @list.pick(index) }
    if event.key == "Enter" {
      @list.close()
      if column + 1 < job.cells.size { focus_cell(job.id, column + 1) }
    }
  }

  // It has no `on.change`, which could keep the bare text before a click picks its match.
  <input
    id="cell-{job.id}-{column}"
    class="quiet"
    role="combobox"
    aria-label="{setting.name} of job {number}"
    aria-autocomplete="list"
    aria-expanded={@list.is_showing}
    aria-controls={@list.id}
    aria-activedescendant={@list.active_id}
    aria-invalid={@is_wrong}
    autocomplete="off"
    spellcheck="false"
    placeholder="Choose"
    value={@entry.text else state.space.text_of(@cell)}
    on.mount={@field = element}
    on.focus={
      @is_focused = true
      @list.open()
      if @field is some(element) { element.select() }
    }
    on.click={@list.open()}
    on.input={
      @entry.set(value)
      @list.start_over()
    }
    on.keydown={press(event)}
    on.blur={
      @entry.leave()
      @list.close()
      @is_focused = false
    }
  />
  <combobox.Listbox
    list={@list}
    popup_class="suggestions"
    no_options="That isn't one of this setting's values."
  >
    view row(option) {
      <span class="name">{option.value.name}</span>
      if @cell == :chosen(option.value.id) and option.fit is :fits(_, _) {
        <small class="muted">"current"</small>
      } else {
        <FitNote fit={option.fit}/>
      }
    }
  </combobox.Listbox>
}

view FitNote(fit: Fit) {
  match fit {
    :fits(0, 0) => <small class="muted">"no gain"</small>
    :fits(0, reach) => <small class="muted">
      "leads to {reach.with_noun("untried pair", "untried pairs")}"
    </small>
    :fits(gain, _) if gain < 0 => <small class="muted">
      "−{(-gain).with_noun("pair", "pairs")}"
    </small>
    :fits(gain, _) => <small class="badge success">"+{gain.with_noun("pair", "pairs")}"</small>
    :dead_end => <small class="warning">"can't be finished"</small>
    :clashes_with(other) => <small class="danger">"not with {state.space.name_of(other)}"</small>
  }
}
