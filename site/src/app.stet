import icons { Icon }
import widgets/dialog
import widgets/toasts
import ./desk
import ./views/welcome { Welcome }
import ./views/workbench { Workbench }

view Page() {
  <div class="frame">
    <header class="bar">
      <span class="logo"><Icon name={icons.list_tree}/>"Shall"</span>
    </header>
    if desk.is_loading {
      <main aria-busy="true"></main>
    } else if desk.is_empty {
      <Welcome/>
    } else {
      <Workbench key={desk.open_key}/>
    }
    <dialog.ConfirmDialog/>
    <toasts.ToastList/>
  </div>
}
