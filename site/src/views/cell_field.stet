// One cell of a job: a field to type a value in, with a list of suggestions under it.
import browser
import widgets/combobox
import widgets/toasts
import ../rules/coverage { Job }
import ../rules/space { Setting }
import ../rules/suggestions { Fit, matching, suggest, wanted_from }
import ../state
import ./undo_keys { takes_back_typing }

pub fn focus_cell(job_id: Int, column: Int) { Window.focus("cell-{job_id}-{column}") }

pub view CellField(job: Job, number: Int, column: Int, setting: Setting) {
  // What has been typed and not yet kept. The plan doesn't change at each key.
  var typed: Text? = none
  var is_focused = false
  var field: HTMLInputElement? = none

  live cell = job.cells.get(column) else :blank
  live is_wrong = @cell is :unknown(_)
    or (@cell is :chosen(id) and state.space.clashes(job.cells).any(ban => ban.pair.has(id)))
  live options = if @is_focused and column < job.cells.size {
    wanted = wanted_from(state.space, state.surveyed, job)
    matching(suggest(state.space, wanted, job, column), @typed else "")
  } else {
    []
  }

  // Once something is typed, Enter or Tab takes the best match.
  live is_searching = @typed is some(text) and not text.is_blank()
  live list = combobox.choices(
    @options,
    mode: if @is_searching { :auto_highlight } else { :suggest },
    on.pick: keep(value.value.name),
  )

  fn keep(text: Str) {
    (job_id, setting_id) = (job.id, setting.id)
    if state.change(plan => plan.type_cell(job_id, setting_id, text)) is some(some(dropped)) {
      toasts.show(
        "Job {number} changed, so its time of {dropped.with_commas()} min was dropped. Undo restores both.",
        kind: :warning,
        duration: 10s,
      )
    }

    @typed = none
  }

  fn keep_typed() {
    if copy @typed is some(text) { keep(text) }
  }

  fn press(event: KeyEvent) {
    _ = @list.press(event)
    if event.key == "Escape" or (@typed is not none and takes_back_typing(event)) { @typed = none }

    // The list's own `:in_text` mode would pick on Tab too, but it keeps the focus in the cell.
    if event.key == "Tab" and @is_searching and @list.active is some(index) { @list.pick(index) }
    if event.key == "Enter" {
      keep_typed()
      @list.close()
      if column + 1 < job.cells.size { focus_cell(job.id, column + 1) }
    }
  }

  <input
    id="cell-{job.id}-{column}"
    class="quiet"
    role="combobox"
    aria-label="{setting.name} of job {number}"
    aria-autocomplete="list"
    aria-expanded={@list.is_showing}
    aria-controls={@list.id}
    aria-activedescendant={@list.active_id}
    aria-invalid={@is_wrong}
    autocomplete="off"
    spellcheck="false"
    placeholder="Choose"
    value={@typed else state.space.text_of(@cell)}
    on.mount={@field = element}
    on.focus={
      @is_focused = true
      @list.open()
      if @field is some(element) { element.select() }
    }
    on.click={@list.open()}
    on.input={
      @typed = value
      @list.start_over()
    }
    on.keydown={press(event)}
    on.blur={
      keep_typed()
      @list.close()
      @is_focused = false
    }
  />
  <combobox.Listbox
    list={@list}
    popup_class="suggestions"
    no_options="That isn't one of this setting's values."
  >
    view row(option) {
      <span class="name">{option.value.name}</span>
      if @cell == :chosen(option.value.id) and option.fit is :fits(_, _) {
        <small class="muted">"current"</small>
      } else {
        <FitNote fit={option.fit}/>
      }
    }
  </combobox.Listbox>
}

view FitNote(fit: Fit) {
  match fit {
    :fits(0, 0) => <small class="muted">"no gain"</small>
    :fits(0, reach) => <small class="muted">
      "leads to {reach.with_noun("untried pair", "untried pairs")}"
    </small>
    :fits(gain, _) if gain < 0 => <small class="muted">
      "−{(-gain).with_noun("pair", "pairs")}"
    </small>
    :fits(gain, _) => <small class="badge success">"+{gain.with_noun("pair", "pairs")}"</small>
    :dead_end => <small class="warning">"can't be finished"</small>
    :clashes_with(other) => <small class="danger">"not with {state.space.name_of(other)}"</small>
  }
}
