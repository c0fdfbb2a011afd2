import icons { Icon }
import widgets/dialog
import widgets/toasts
import ./desk
import ./views/library_menu { LibraryMenu }
import ./views/welcome { Welcome }
import ./views/workbench { Workbench }

view Page() {
  <div class="frame">
    <header class="bar">
      <span class="logo"><Icon name={icons.list_tree}/>"Shall"</span>
      if not desk.titles.is_empty() { <LibraryMenu/> }
    </header>
    if desk.has_unreadable {
      <p class="alert warning">
        "A saved specification can’t be read, and has been left untouched."
      </p>
    }
    if desk.is_loading {
      <main aria-busy="true"></main>
    } else if desk.is_starting {
      <Welcome/>
    } else {
      <Workbench key={desk.open_key}/>
    }
    <dialog.ConfirmDialog/>
    <toasts.ToastList/>
  </div>
}
