import icons { Icon }
import ./views/summary { Summary }

view Page() {
  <div class="app">
    <header class="top">
      <Icon name={icons.telescope}/>
      <hgroup>
        <h1>"Coverage Grid"</h1>
        <p class="wide-only">"Test every pair of settings, without testing every mix."</p>
      </hgroup>
    </header>
    <main>
      <Summary/>
    </main>
  </div>
}
