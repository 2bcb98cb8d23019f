import icons { Icon }
import ../state

pub view TopBar() {
  <header class="top">
    <Icon name={icons.telescope}/>
    <hgroup>
      <h1>"Coverage Grid"</h1>
      <p class="wide-only">"Test every pair of settings, without testing every mix."</p>
    </hgroup>
    <button
      class="ghost icon"
      aria-label="Undo"
      data-tip="Undo"
      disabled={not state.can_undo}
      on.click={state.step_back()}
    >
      <Icon name={icons.undo_2}/>
    </button>
    <button
      class="ghost icon"
      aria-label="Redo"
      data-tip="Redo"
      disabled={not state.can_redo}
      on.click={state.step_forward()}
    >
      <Icon name={icons.redo_2}/>
    </button>
  </header>
}
