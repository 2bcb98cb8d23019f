// The dark panel beside the tables: the map of pairs, and the details of what's being looked at.
import icons { Icon }
import ../state
import ./details { Details }
import ./map { PairMap }

pub view Sky() {
  var is_enlarged = false

  <aside id="sky" class="sky dark" class.enlarged={@is_enlarged} aria-label="Pairs">
    <header>
      <h2>"Map of pairs"</h2>
      <button
        class="ghost icon small"
        aria-label="Enlarge the map"
        aria-pressed={@is_enlarged}
        data-tip="Give the map the whole width"
        on.click={
          @is_enlarged = not @is_enlarged
          Window.scroll_into_view("sky")
        }
      >
        <Icon name={if @is_enlarged { icons.minimize_2 } else { icons.maximize_2 }}/>
      </button>
    </header>
    if state.space.all_pairs().is_empty() {
      <p class="muted">"The map appears once two settings have values."</p>
    } else {
      <PairMap/>
      <Details/>
    }
  </aside>
}
