// All that's kept for one customer's specification. Pasted text is a draft until it's issued, so
// trying a split or pasting the wrong thing uses up no identifiers.
import json { Json }
import unicode
import ../analysis
import ../splitting/breakdown { Choices }
import ./checklist { TestLog }
import ./editions { Edition, Numbered }
import ./matching { Rulings }
import ./register { Register }
import ./requirements { Requirement }

const longest_title = 60
const heading_marks = ascii_set("# \t\r")

pub data Draft is Json { text: Text, choices: Choices = Map(), rulings: Rulings = Map() }

pub type Specification {
  pub title: Text = "",
  pub log: TestLog = TestLog {},
  pub readonly draft: Draft? = none,
  pub readonly issued: List<Edition> = [],
  pub readonly identifiers: Register = Register(),
}
  // Nothing that can be done to a specification gives a retired identifier to another requirement,
  // or alters an edition that has been issued.
  claim every method {
    register.keeps_retired(old @identifiers.entries, @identifiers.entries)
  }
  claim every method {
    every n, edition in old @issued { n < @issued.size and identical(@issued[n], edition) }
  }

pub Specification is Json

pub fn Specification.new() -> Specification { Specification {} }

// A file may have been edited by hand, so its editions have to agree with its register.
pub fn from_backup(text: Str) -> Specification? {
  restored = try json.try_decode<Specification>(text)
  entries = restored.identifiers.entries
  is_sound = restored.issued.all(edition => {
    edition.items.all(
      item => 0 <= item.id < entries.size and item.requirement.lies_in(edition.text)
    )
  })

  if is_sound and not restored.working_draft().text.is_blank() { restored } else { none }
}

// The draft, or else one that would change nothing.
pub fn Specification.working_draft(self) -> Draft { @draft else @as_issued() }

fn Specification.as_issued(self) -> Draft {
  last = @issued.last() else return Draft { text: "" }
  Draft { text: last.text, choices: last.choices }
}

fn Specification.set_draft(edit self, draft: Draft) {
  @draft = if draft == @as_issued() { none } else { draft }
}

pub fn Specification.paste(edit self, text: Str) { @set_draft(Draft { ..@working_draft(), text }) }

// With no title, it goes by the start of its text.
pub fn Specification.rename(edit self, title: Str) {
  first_line = "{@working_draft().text.trim().cut('\n').0.trim_chars(heading_marks)}"
  @title = if not title.is_blank() {
    title.trim()
  } else {
    unicode.truncate(first_line, longest_title)
  }
}

// A choice of none leaves the split as it was proposed.
pub fn Specification.choose(edit self, split: Str, choice: Bool?) {
  var draft = @working_draft()
  if choice is some(is_wanted) {
    draft.choices[split] = is_wanted
  } else {
    _ = draft.choices.swap_remove(split)
  }

  @set_draft(draft)
}

// Rules that a wording is the requirement with this identifier, or with none, that it's a new one.
pub fn Specification.rule(edit self, wording: Str, id: Int?) {
  if edit @draft is some(draft) {
    draft.rulings.retain((_, other) => other is none or other != id)
    draft.rulings[wording] = id
  }
}

pub fn Specification.discard_draft(edit self) { @draft = none }

pub fn Specification.issue(edit self) {
  draft = @working_draft()
  found = requirements.gather(draft.text, analysis.analyze(draft.text, draft.choices))
  if not @has_more_to_issue(found) { return }
  @issued.push(number(edit @identifiers, draft, found))
  @draft = none
}

// `found` has the working draft's requirements. If a later version of the page reads the issued
// text differently, that counts as a draft too.
pub fn Specification.has_more_to_issue(self, found: [Requirement]) -> Bool {
  @draft is not none or @in_force().map(item => item.requirement) != found
}

// The requirements of the last edition to be issued.
pub fn Specification.in_force(self) -> List<Numbered> {
  @issued.last_items(1).flat_map(last => last.items)
}

// The edition that the draft would be, or else the last to be issued.
pub fn Specification.newest(self, found: [Requirement]) -> Edition {
  if not @has_more_to_issue(found) { return @issued.last() else Edition {} }
  var scratch = copy @identifiers
  number(edit scratch, @working_draft(), found)
}

fn number(edit identifiers: Register, draft: Draft, found: [Requirement]) -> Edition {
  // The edition shows each requirement under the identifier that the register has for it.
  claim result.items.size == found.size
  claim every n, item in result.items {
    item.requirement == found[n]
      and identifiers.entries.get(item.id) == register.Entry { requirement: found[n] }
  }

  claim every n, item in result.items {
    every earlier in 0..n { result.items[earlier].id != item.id }
  }

  ids = identifiers.issue(found, matching.propose(identifiers.entries, found, draft.rulings))
  items = List.filled_by(found.size, n => Numbered { id: ids[n], requirement: found[n] })
  Edition { text: draft.text, choices: draft.choices, items }
}
