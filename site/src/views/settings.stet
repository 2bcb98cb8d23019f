// The settings and their values, and the minutes that the estimates are made from.
import icons { Icon }
import extra/sortable { Sortable }
import widgets/toasts
import ../rules/plan { NameProblem, Plan }
import ../rules/space { Minutes, Setting, Value }
import ../state
import ./form_input { FormInput }
import ./merging { rename_or_merge }
import ./minutes_input { MinutesInput }
import ./text_input { TextInput }

pub view Settings() {
  fn set_base(minutes: Minutes) { state.change(plan => plan.set_base_minutes(minutes)) }

  <div class="estimate">
    <p>
      "A row's formula time is"
      <MinutesInput
        label="Base minutes"
        minutes={state.space.base_minutes}
        is_required={true}
        on.set={if value is some(minutes) { set_base(minutes) }}
      />
      "minutes, plus what its values add. That's its estimate until some job is measured, which "
      "means that it's valid and you've entered its time."
    </p>
    <p>
      "Then each row learns from its nearest jobs: all the measured ones that share the most values "
      "with it. Take each one's entered time minus its formula time. The row's estimate is its own "
      "formula time plus the mean of those differences, rounded up. It's never less than the "
      "smallest of its formula time and their entered times. Estimates for values that no measured "
      "job has may be far off."
    </p>
  </div>
  <div class="cards">
    for setting in state.space.settings { <SettingCard setting={setting}/> }
    <div class="setting-card new">
      <p class="muted">
        "A setting is something that your jobs vary, such as the compiler or a library's version."
      </p>
      <NameForm id="new-setting" label="New setting" placeholder="Add a setting" setting_id={none}/>
    </div>
  </div>
}

// The forbidden pairs that go with a setting or a value aren't in sight here, so this tells of
// them.
fn delete(title: Str, remove: pure fn(edit Plan)) {
  before = state.space.bans.size
  if state.change(remove) is none { return }
  lost = before - state.space.bans.size
  if lost == 0 { return }
  (pairs, them) =
    (lost.with_noun("forbidden pair", "forbidden pairs"), if lost == 1 { "it" } else { "them" })
  toasts.show("{pairs} went with {title}. Undo brings {them} back.", kind: :warning, duration: 10s)
}

view SettingCard(setting: Setting) {
  <section class="setting-card" aria-label={setting.name}>
    <header>
      <TextInput
        class="quiet"
        aria-label="Name of setting {setting.name}"
        text={setting.name}
        on.set={state.change_or_explain(plan => plan.rename_setting(setting.id, value))}
      />
      <button
        class="ghost icon small"
        aria-label="Delete setting {setting.name}"
        data-tip="Delete this setting"
        on.click={delete("setting {setting.name}", plan => plan.remove_setting(setting.id))}
      >
        <Icon name={icons.trash_2}/>
      </button>
    </header>
    <Sortable
      items={setting.values}
      id={it => it.id}
      name={it => it.name}
      label="Values of {setting.name}"
      by_handle_only={true}
      class="values"
      on.move={state.change(plan => plan.move_value(value.id, value.to.index))}
    >
      view row(item) { <ValueRow item={item} setting_name={setting.name}/> }
    </Sortable>
    if setting.values.is_empty() {
      <p class="warning">"No job is valid until this has a value."</p>
    }
    <NameForm
      id="new-value-{setting.id}"
      label="New values of {setting.name}"
      placeholder="Add values: a, b, c"
      setting_id={setting.id}
    />
  </section>
}

view ValueRow(item: Value, setting_name: Str) {
  live title = "{setting_name} {item.name}"
  live extra: Minutes? = if item.extra_minutes > 0 { item.extra_minutes } else { none }

  fn set_extra(minutes: Minutes?) {
    id = item.id
    state.change(plan => plan.set_extra_minutes(id, minutes else 0))
  }

  <div class="value-row">
    <TextInput
      class="quiet"
      aria-label="Name of {@title}"
      text={item.name}
      on.set={rename_or_merge(item.id, value)}
    />
    <MinutesInput
      class="quiet extra"
      label="Extra minutes for {@title}"
      data-tip="The minutes that this value adds to a formula time"
      placeholder="0"
      minutes={@extra}
      on.set={set_extra(value)}
    />
    <small class="muted">"min"</small>
    <button
      class="ghost icon small"
      aria-label="Delete {@title}"
      on.click={delete(@title, plan => plan.remove_value(item.id))}
    >
      <Icon name={icons.x}/>
    </button>
  </div>
}

// Returns whether it was added.
fn add_setting(name: Str) -> Bool {
  id = state.change(plan => plan.add_setting(name)) else return false
  Window.focus("new-value-{id}")
  true
}

// Commas separate the names. If one of them is refused, none is added.
fn add_values(setting_id: Int, typed: Str) -> Bool {
  names = typed.split(',').list().filter(name => not name.is_blank())
  if names.is_empty() { fail NameProblem.blank }
  state.change(plan => for name in names { plan.add_value(setting_id, name) }) is not none
}

// Adds values to the setting that has this id, or with none, adds a setting.
view NameForm(id: HtmlName, label: Str, placeholder: Str, setting_id: Int?) {
  var typed = ""
  var refusal = ""

  fn submit() {
    name = copy @typed
    was_added = {
      if setting_id is some(owner) { add_values(owner, name) } else { add_setting(name) }
    } catch problem {
      @refusal = problem.message()
      return
    }

    if was_added { @typed = "" }
  }

  <form on.submit={submit()}>
    <FormInput
      id={id}
      aria-label={label}
      placeholder={placeholder}
      text={edit @typed}
      on.input={@refusal = ""}
      on.take_back={@refusal = ""}
    />
    <button class="icon" aria-label="Add: {label}"><Icon name={icons.plus}/></button>
    if not @refusal.is_empty() { <small class="danger" role="alert">{@refusal}</small> }
  </form>
}
