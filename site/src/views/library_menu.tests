import test_tabs { BrowserTab, css, open_tab }
import ../helpers { issued, listed, pasted, revise }

with test_tabs

fn pick(tab: BrowserTab, item: Str) {
  tab.click("Specifications")
  tab.click(item)
}

fn drop(tab: BrowserTab, name: Str, contents: [u8]) {
  tab.add_file(name, "text/plain", contents)
  tab.drop_files(css(".drop-zone"), [name])
}

test "each specification has its own identifiers, and can be deleted alone" {
  tab = issued("Fan\nIt shall spin.")
  pick(tab, "Start another")
  drop(tab, "lamp.txt", "Lamp\nIt shall glow.")
  tab.click("Break it down")
  expect listed(tab) == ["REQ-001 It shall glow."]
  pick(tab, "Fan")
  tab.reload()
  expect listed(tab) == ["REQ-001 It shall spin."]
  pick(tab, "Delete this one")
  tab.click("Delete")
  expect listed(tab) == ["REQ-001 It shall glow."]
}

test "a backup takes the retired identifiers to another browser" {
  tab = issued("It shall spin. It shall hum.")
  revise(tab, "It shall spin.")
  tab.click("Issue edition 2")
  tab.click("Retire and issue")
  pick(tab, "Download a backup")
  other = open_tab("/", browser: "colleague")
  drop(other, "backup.json", tab.downloads()[0].body)
  revise(other, "It shall spin. It shall glow.")
  expect other.texts(css(".fate-added .id")) == ["REQ-003"]
}

test "a file that isn't text, or a damaged backup, is refused" {
  tab = open_tab("/")
  drop(tab, "spec.docx", [0x50, 0x4b, 0xff])
  expect tab.has_text(css(".toasts"), "That isn’t plain text")
  drop(tab, "backup.json", `{"title":"Fan","iss`)
  expect tab.has_text(css(".toasts"), "That backup can’t be read")
  expect tab.value("The customer’s text") == ""
}
