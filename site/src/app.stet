import icons { Icon }
import ./desk
import ./views/breakdown_view { BreakdownView }
import ./views/welcome { Welcome }

view Page() {
  <div class="frame">
    <header class="bar">
      <span class="logo"><Icon name={icons.list_tree}/>"Shall"</span>
    </header>
    if desk.is_loading {
      <main aria-busy="true"></main>
    } else if desk.is_empty {
      <Welcome/>
    } else {
      <main class="sheet">
        <h1>{desk.open.title}</h1>
        <BreakdownView/>
      </main>
    }
  </div>
}
