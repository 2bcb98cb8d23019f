// The pairs that can't coexist, and those that become impossible because of them.
import icons { Icon }
import ../rules/space { Ban, Pair, ValueId }
import ../state
import ./form_input { FormInput }
import ./names { PairName, pair_label }
import ./text_input { TextInput }

pub view Bans() {
  live impossible = state.space.all_pairs()
    .filter(pair => state.surveyed.standing(state.space, pair) == :impossible)

  <BanForm/>
  if state.space.bans.is_empty() {
    <p class="empty">"Nothing is forbidden, so any values may run together."</p>
  }
  <ul class="bans" tabindex="-1">
    for ban in state.space.bans key "{ban.pair.low} {ban.pair.high}" { <BanRow ban={ban}/> }
  </ul>
  if not @impossible.is_empty() {
    <div class="note">
      <Icon name={icons.info}/>
      <div>
        <p>"No valid job could have these either, so they aren't counted:"</p>
        <ul class="impossible">
          for i, pair in @impossible key i { <li><PairName pair={pair}/></li> }
        </ul>
      </div>
    </div>
  }
}

view BanRow(ban: Ban) {
  <li>
    <PairName pair={ban.pair}/>
    <TextInput
      class="quiet"
      aria-label="Reason for {pair_label(ban.pair)}"
      placeholder="Add a reason"
      text={ban.reason}
      on.set={state.change(plan => plan.forbid(ban.pair, value))}
    />
    <button
      class="ghost small"
      aria-label="Allow {pair_label(ban.pair)}"
      on.click={state.change(plan => plan.allow(ban.pair))}
    >
      "Allow"
    </button>
  </li>
}

// Returns the pair to forbid, or fails with what to tell the person.
fn new_ban(first: ValueId?, second: ValueId?) -> Pair {
  (some(a), some(b)) = (first, second) else fail Refusal.incomplete
  pair = Pair.between(a, b) else fail Refusal.same_setting
  if not state.space.has_pair(pair) { fail Refusal.same_setting }
  if state.space.ban_on(pair) is not none { fail Refusal.already }
  pair
}

table Refusal  | message: Str {
  incomplete   | "Choose two values."
  same_setting | "Choose values of two different settings."
  already      | "That pair is forbidden already."
}

view BanForm() {
  var first: ValueId? = none
  var second: ValueId? = none
  var reason = ""
  var refusal: Refusal? = none

  fn submit() {
    pair = new_ban(@first, @second) catch problem {
      @refusal = problem
      return
    }

    why = copy @reason
    if state.change(plan => plan.forbid(pair, why)) is none { return }

    // The first value stays, since one value is often forbidden with several others.
    (@second, @reason) = (none, "")
  }

  <form on.submit={submit()} on.input={@refusal = none}>
    <ValueSelect label="This value" chosen={edit @first}/>
    <ValueSelect label="Can't run with" chosen={edit @second}/>
    <label>
      "Reason"
      <FormInput placeholder="Optional" text={edit @reason}/>
    </label>
    <button class="primary">"Forbid"</button>
    if @refusal is some(problem) {
      <small class="danger" role="alert">{problem.message}</small>
    }
  </form>
}

view ValueSelect(label: Str, edit chosen: ValueId?) {
  <label>
    {label}
    <select value={edit @chosen}>
      <option value="">"Choose…"</option>
      for setting in state.space.settings {
        <optgroup label={setting.name}>
          for item in setting.values {
            <option value={item.id}>"{setting.name} {item.name}"</option>
          }
        </optgroup>
      }
    </select>
  </label>
}
