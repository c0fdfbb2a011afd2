// The open specification: its heading, what can be done with its edition, and its tabs.
import icons { Icon }
import widgets/dialog
import widgets/tabs
import widgets/toasts
import ../desk
import ../tracking/specification { Specification }
import ./breakdown_view { BreakdownView }
import ./changes_view { ChangesView }
import ./checklist_view { ChecklistView }
import ./loose_list { LooseList }
import ./text_dialog { TextDialog }

table Tab   | label: Str {
  breakdown | "Breakdown"
  checklist | "Checklist"
  changes   | "Changes"
}

pub view Workbench() {
  var is_pasting = false
  var tab = Tab.breakdown

  <main class="sheet">
    <header class="row">
      <h1>{desk.open.title}</h1>
      <span class="badge edition" class.warning={desk.is_draft} class.success={not desk.is_draft}>
        "Edition {desk.newest_number}, {if desk.is_draft { "draft" } else { "issued" }}"
      </span>
      <div class="row end actions">
        if desk.is_draft {
          if desk.newest_number > 1 and desk.open.draft is not none {
            <button class="ghost" on.click={discard()}>"Discard draft"</button>
          }
          <button on.click={@is_pasting = true}><Icon name={icons.pencil}/>"Edit text"</button>
          <button
            class="primary"
            disabled={desk.newest.items.is_empty() or not desk.loose.is_empty()}
            on.click={if await issue() { @tab = :checklist }}
          >
            <Icon name={icons.stamp}/>"Issue edition {desk.newest_number}"
          </button>
        } else {
          <button class="ghost" on.click={take_back()}>
            "Take back edition {desk.newest_number}"
          </button>
          <button class="primary" on.click={@is_pasting = true}>
            <Icon name={icons.clipboard_paste}/>"Paste a revision"
          </button>
        }
      </div>
    </header>
    if desk.is_draft and not desk.loose.is_empty() {
      <p class="alert warning refusal" role="status">
        "Edition {desk.newest_number} can’t be issued while an attachment is loose. "
        "In Breakdown or Changes, point each at rows of the new text, or drop it."
      </p>
    }
    <tabs.Tabs
      id="views"
      aria-label="Views"
      items={Tab.all}
      selected={@tab}
      on.select={@tab = value}
    >
      view label(item) { {item.label} }
    </tabs.Tabs>
    <tabs.Panel id="views" class="panel">
      if @tab != :checklist { <LooseList/> }
      match @tab {
        :breakdown => <BreakdownView/>
        :checklist => <ChecklistView/>
        :changes => <ChangesView key={desk.newest_number}/>
      }
    </tabs.Panel>
    if @is_pasting {
      <TextDialog on.revise={@tab = :changes} on.close={@is_pasting = false}/>
    }
  </main>
}

// Returns whether the edition was issued.
fn issue() -> Bool {
  seen = copy desk.open
  retiring = desk.changes.count(change => change.fate == :retired)
  if retiring > 0 {
    question = "Retire {retiring.with_noun("identifier", "identifiers")}?"
    detail = "A retired identifier is never given to a different requirement."
    if not await dialog.confirm(question, detail: detail, accept: "Retire and issue") {
      return false
    }

    if has_changed_since(seen) { return false }
  }

  desk.issue()
  toasts.show("Edition {desk.newest_number} is issued.", kind: :success)
  true
}

action discard() {
  skip if running

  seen = copy desk.open
  detail = "Its text and your choices go, and edition {desk.newest_number - 1} stays as it was."
  is_sure = await dialog.confirm(
    "Discard this draft?",
    detail: detail,
    accept: "Discard",
    is_destructive: true,
  )
  if is_sure and not has_changed_since(seen) { desk.discard_draft() }
}

action take_back() {
  skip if running

  seen = copy desk.open
  number = desk.newest_number
  detail = "It becomes the draft again, and no result or note is erased. "
    + "An identifier that it added is never given to a different requirement."
  is_sure = await dialog.confirm("Take back edition {number}?", detail: detail, accept: "Take back")
  if not is_sure or has_changed_since(seen) { return }
  desk.take_back()
  if not desk.is_draft {
    toasts.show(
      "Edition {number} can’t be taken back, since the one before is damaged.",
      kind: :error,
    )
  }
}

// An answer only holds for what the engineer was asked about.
fn has_changed_since(seen: Specification) -> Bool {
  if desk.open == seen { return false }
  toasts.show("Another tab changed this specification, so nothing was done.", kind: :warning)
  true
}
