import browser
import icons { Icon }
import widgets/menus
import widgets/toasts
import ../desk
import ../tracking/exports

pub view ExportMenu() {
  edition = desk.open.issued.last() else return

  <menus.Menu>
    view label() { <Icon name={icons.download}/>"Export" }
    <menus.MenuItem
      on.click={download(
        exports.spreadsheet(edition, desk.open.log),
        "edition {desk.open.issued.size}.csv",
      )}
    >
      "Download a spreadsheet"
    </menus.MenuItem>
    <menus.MenuItem on.click={copy_text(exports.markdown(edition, desk.open.log))}>
      "Copy as Markdown"
    </menus.MenuItem>
    if desk.checklist_rows.any(row => row.is_vague) {
      <menus.MenuItem on.click={copy_text(exports.questions(edition))}>
        "Copy questions for the customer"
      </menus.MenuItem>
    }
  </menus.Menu>
}

pub fn download(text: Str, name_ending: Str) {
  Files.download(File(["{text}"], "{desk.open.title}, {name_ending}"))
}

action copy_text(text: Text) {
  queue if running

  if await Clipboard.write(text) {
    toasts.show("Copied.", kind: :success)
  } else {
    toasts.show("This browser wouldn’t copy it.", kind: :error)
  }
}
