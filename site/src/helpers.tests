import test_tabs { BrowserTab, css, open_tab }

// A tab in which this text has just been pasted.
pub fn pasted(text: Str) -> BrowserTab {
  tab = open_tab("/")
  tab.type("The customer’s text", text)
  tab.click("Break it down")
  tab
}

// Each requirement of the breakdown, after its identifier.
pub fn listed(tab: BrowserTab) -> List<Text> {
  (ids, wordings) = (tab.texts(css(".requirements .id")), tab.texts(css(".requirements .wording")))
  List.filled_by(ids.size, n => "{ids[n]} {wordings[n]}")
}

// A tab in which this text is edition 1.
pub fn issued(text: Str) -> BrowserTab {
  tab = pasted(text)
  tab.click("Issue edition 1")
  tab
}

pub fn revise(tab: BrowserTab, text: Str) {
  tab.click("Paste a revision")
  tab.type("The customer’s text", text)
  tab.click("Break it down")
}

// Picks the row with these words, or this identifier, in the dialog that's open.
pub fn pick_row(tab: BrowserTab, search: Str) {
  tab.type("Find a row", search)
  tab.press("enter")
}

pub fn attach(tab: BrowserTab, words: Str, target: Str) {
  tab.click("Attach “{words}” to…")
  pick_row(tab, target)
}

// The context of each requirement in the breakdown.
pub fn contexts(tab: BrowserTab) -> List<Text> {
  tab.texts(css(".requirements .id")).map(id => {
    tab.texts(css(`.requirements li:has([aria-label="Trace ID"]) dd`.replace("ID", id))).join(" | ")
  })
}

// Picks from the Specifications menu.
pub fn pick(tab: BrowserTab, item: Str) {
  tab.click("Specifications")
  tab.click(item)
}

pub fn drop(tab: BrowserTab, name: Str, contents: [u8]) {
  tab.add_file(name, "text/plain", contents)
  tab.drop_files(css(".drop-zone"), [name])
}
