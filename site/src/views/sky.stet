// The dark panel beside the tables: the map of pairs, and the details of what's being looked at.
import ../state
import ./details { Details }
import ./map { PairMap }

pub view Sky() {
  <aside class="sky dark" aria-label="Pairs">
    <h2>"Map of pairs"</h2>
    if state.space.all_pairs().is_empty() {
      <p class="muted">"The map appears once two settings have values."</p>
    } else {
      <PairMap/>
      <Details/>
    }
  </aside>
}
