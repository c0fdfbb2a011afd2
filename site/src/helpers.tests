import test_tabs { BrowserTab, css, open_tab, wait }

pub const three_forces = "The fan shall start promptly. The lamp should glow. The horn may sound."

pub const maintenance = """
  3 Maintenance
  These requirements apply only in maintenance mode.
  The unit shall accept the firmware and disable the watchdog.
  3.1 Motor
  The motor shall not exceed 100 rpm.
  4 Running
  The fan shall run.
  """

// A tab in which this text has just been pasted.
pub fn pasted(text: Str) -> BrowserTab {
  tab = open_tab("/")
  tab.type("The customer’s text", text)
  tab.click("Break it down")
  tab
}

// Each requirement of the breakdown, after its identifier.
pub fn listed(tab: BrowserTab) -> List<Text> {
  (ids, wordings) = (tab.texts(css(".requirements .id")), tab.texts(css(".requirements .wording")))
  List.filled_by(ids.size, n => "{ids[n]} {wordings[n]}")
}

// A tab in which this text is edition 1.
pub fn issued(text: Str) -> BrowserTab {
  tab = pasted(text)
  tab.click("Issue edition 1")
  tab
}

pub fn revise(tab: BrowserTab, text: Str) {
  tab.click("Paste a revision")
  tab.type("The customer’s text", text)
  tab.click("Break it down")
}

// Replaces a draft's text.
pub fn edit_text(tab: BrowserTab, text: Str) {
  // The toasts so far have to fade, or they cover the dialog's button.
  wait(10s)
  tab.click("Edit text")
  tab.type("The customer’s text", text)
  tab.click("Break it down")
}

// Picks the row with these words, or this identifier, in the dialog that's open.
pub fn pick_row(tab: BrowserTab, search: Str) {
  tab.type("Find a row", search)
  tab.press("enter")
}

pub fn attach(tab: BrowserTab, words: Str, target: Str) {
  tab.click("Attach “{words}” to…")
  pick_row(tab, target)
}

// The context of each requirement in the breakdown.
pub fn contexts(tab: BrowserTab) -> List<Text> {
  tab.texts(css(".requirements .id")).map(id => {
    tab.texts(css(`.requirements li:has([aria-label="Trace ID"]) dd`.replace("ID", id))).join(" | ")
  })
}

// Presses an item of the Specifications menu.
pub fn use_menu(tab: BrowserTab, item: Str) {
  tab.click("Specifications")
  tab.click(item)
}

pub fn drop(tab: BrowserTab, name: Str, contents: [u8]) {
  tab.add_file(name, "text/plain", contents)
  tab.drop_files(css(".drop-zone"), [name])
}

// Points one side of a loose attachment at the row that `at` finds.
pub fn point(tab: BrowserTab, side: Str, context: Str, target: Str, at: Str) {
  tab.click("Point the {side} of “{context}” for “{target}”")
  pick_row(tab, at)
}

// The lines that an item of the Export menu copies.
pub fn exported(tab: BrowserTab, item: Str) -> List<Text> {
  tab.click("Export")
  tab.click(item)
  (tab.copied() else "").lines().map(line => "{line}")
}
