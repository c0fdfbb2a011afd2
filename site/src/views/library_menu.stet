// Switches between specifications, and backs up or deletes the open one.
import icons { Icon }
import json
import widgets/dialog
import widgets/menus
import ../desk
import ./export_menu

pub view LibraryMenu() {
  <menus.Menu class="ghost" popup_class="candidates">
    view label() {
      <Icon name={icons.folder_open}/>"Specifications"<Icon name={icons.chevron_down}/>
    }
    for (key, title) in desk.titles key key {
      <menus.RadioItem
        checked={not desk.is_starting and key == desk.open_key}
        on.click={desk.switch_to(key)}
      >
        {title}
      </menus.RadioItem>
    }
    if not desk.is_starting {
      <hr/>
      <menus.MenuItem on.click={desk.ask_for_another()}>"Start another"</menus.MenuItem>
      <menus.MenuItem on.click={export_menu.download(json.encode(desk.open), "backup.json")}>
        "Download a backup"
      </menus.MenuItem>
      <menus.MenuItem class="danger" on.click={delete()}>"Delete this one"</menus.MenuItem>
    }
  </menus.Menu>
}

action delete() {
  skip if running

  key = copy desk.open_key
  detail = "Its editions, identifiers and test results go for good."
  if await dialog.confirm(
    "Delete “{desk.open.title}”?",
    detail: detail,
    accept: "Delete",
    is_destructive: true,
  ) {
    desk.delete(key)
  }
}
