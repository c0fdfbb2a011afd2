// What an edition does to each identifier. In a draft, the engineer can overrule the matching.
import extra/diff_view
import extra/prose_diff
import widgets/menus
import ../desk
import ../tracking/editions { Change, Fate }
import ../tracking/exports
import ../tracking/register
import ./passage { Context, FateBadge }

pub view ChangesView() {
  var chosen: Int? = none
  live number = min(@chosen else desk.newest_number, desk.newest_number)
  live edition = desk.open.issued.get(@number - 1) else desk.newest
  live changes = if @number == desk.newest_number {
    desk.changes
  } else {
    editions.changes(desk.open.issued.first_items(@number - 1), @edition)
  }

  live retiring = @changes.filter(change => change.fate == :retired)
  live shown =
    @changes.filter(change => change.fate != :unchanged).sorted_by(change => Int(change.fate))

  if desk.has_changes {
    <div class="row">
      if @number == 1 {
        <p>"From the edition that was taken back to this draft"</p>
      } else {
        <select
          class="compared"
          aria-label="Editions to compare"
          value={"{@number}"}
          on.change={@chosen = value.to_int()}
        >
          for later in reverse 2..=desk.newest_number {
            <option value="{later}">"From edition {later - 1} to {later}"</option>
          }
        </select>
      }
      <p class="tally">{tally(@changes)}</p>
    </div>
    <div class="paper">
      if @shown.is_empty() { <p class="empty">"No requirement has changed."</p> }
      <ul class="changes">
        for change in @shown row_height 70 {
          <ChangeRow change={change}>
            if @number > desk.open.issued.size { <Ruling change={change} retiring={@retiring}/> }
          </ChangeRow>
        }
      </ul>
    </div>
    if desk.open.issued.get(@number - 2) is some(previous) {
      <TextChanges before={previous.text} after={@edition.text}/>
    }
  } else {
    <div class="paper empty">
      <h2>"Nothing to compare yet"</h2>
      <p>"Once edition 1 is issued, paste a revision to see what becomes of each identifier."</p>
    </div>
  }
}

fn tally(changes: [Change]) -> Text {
  counts = Fate.all.map(fate => (changes.count(change => change.fate == fate), fate))
  counts
    .filter(((count, _)) => count > 0)
    .map(((count, fate)) => "{count} {fate.label.lower_ascii()}")
    .join(" · ")
}

view ChangeRow(change: Change, children: view()) {
  now = change.requirement

  <li class="change fate-{change.fate.name}">
    <span class="id">{register.label(change.id)}</span>
    <span><FateBadge fate={change.fate}/></span>
    <div class="wording">
      if change.fate == :reworded and change.before is some(before) {
        <diff_view.Prose
          class="bare"
          before={prose_diff.from_text(before.wording)}
          after={prose_diff.from_text(now.wording)}
          whole_text={true}
        />
      } else {
        <p>{now.wording}</p>
      }
      if change.before is some(before) and before.context != now.context {
        <Context rows={now.context} says_none={true}/>
        <Context rows={before.context} says_none={true} is_old={true}/>
      } else {
        <Context rows={now.context}/>
      }
      if change.before is some(before) and before.section != now.section {
        <small class="muted">
          "It was under {heading(before.section)}, and is now under {heading(now.section)}."
        </small>
      }
      if change.is_pending and change.fate != :added and desk.newest_number > 1 {
        <div><small class="muted">"It was new in the edition that was taken back."</small></div>
      }
    </div>
    <div class="ruling">children()</div>
  </li>
}

fn heading(section: Str) -> Text {
  if section.is_empty() { "no heading" } else { "“{section}”" }
}

view Ruling(change: Change, retiring: [Change]) {
  name = register.label(change.id)
  is_new = change.fate == :added or (change.is_pending and change.fate == :new_context)

  if change.fate is :reworded | :moved {
    <button
      class="small"
      aria-label="Not the same requirement as {name}"
      on.click={desk.rule(change.requirement, none)}
    >
      "Not the same requirement"
    </button>
  } else if is_new and not retiring.is_empty() {
    <menus.Menu class="small" aria-label="{name} is a rewording of" popup_class="candidates">
      view label() { "It’s a rewording of…" }
      for other in retiring {
        <menus.MenuItem on.click={desk.rule(change.requirement, other.id)}>
          was = other.requirement
          "{register.label(other.id)} {exports.with_context(was.wording, was.context)}"
        </menus.MenuItem>
      }
    </menus.Menu>
  }
}

// A change to a definition binds nobody, but can still matter.
view TextChanges(before: Str, after: Str) {
  var is_open = false

  <div>
    <button aria-expanded={@is_open} on.click={@is_open = not @is_open}>
      "Compare the whole text"
    </button>
  </div>
  if @is_open {
    <diff_view.Prose
      class="paper whole-text"
      before={prose_diff.from_text(before)}
      after={prose_diff.from_text(after)}
    />
  }
}
