// All that's kept for one customer's specification. Pasted text is a draft until it's issued, so
// trying a split or pasting the wrong thing uses up no identifiers.
import json { Json }
import unicode
import ../analysis
import ../reading/text_rows
import ../splitting/breakdown { Choices }
import ./attachments { Attachment }
import ./checklist { Renaming, TestLog }
import ./editions { Edition, Numbered }
import ./heading_numbers
import ./matching { Rulings }
import ./register { Entry, Register }
import ./requirements { Requirement }
import ./drafts { Draft, found_in, has_loose }
import ./pending { is_pending, pending_ids }
import ./numbering {
  agrees, can_be_put_in_force, fits_register, is_allowed_numbering, keeps_identifiers,
  keeps_its_identifiers, needs_no_matching, number, with_in_force,
}

const longest_title = 60
const heading_marks = ascii_set("# \t\r")

pub type Specification {
  pub title: Text = "",
  pub log: TestLog = TestLog {},
  pub readonly draft: Draft? = none,
  pub readonly issued: List<Edition> = [],
  pub readonly identifiers: Register = Register(),
}
  // Nothing that can be done to a specification gives a retired identifier to another requirement.
  claim every method {
    register.keeps_retired(
      old @identifiers.entries,
      @identifiers.entries,
      pending_ids(old @draft, old @issued),
    )
  }
  // Only an identifier in force becomes pending, so one that's retired stays retired.
  claim every method except [set_draft] {
    if agrees(old @issued, old @identifiers.entries) {
      every id, was in old @identifiers.entries {
        if was.is_out_of_force and is_pending(@draft, @issued, id) {
          is_pending(old @draft, old @issued, id)
        }
      }
    }
  }
  // An edition that has been issued is never altered, though the newest can be taken back.
  claim every method except [take_back] {
    every n, edition in old @issued { n < @issued.size and identical(@issued[n], edition) }
  }
  // This isn't asked of what's read from storage, so that nothing that was saved becomes
  // unreadable.
  claim every method {
    if agrees(old @issued, old @identifiers.entries) { agrees(@issued, @identifiers.entries) }
  }
  // Only the engineer takes an attachment away, or moves it to other words.
  claim every method except [detach, point, discard_draft, set_draft] {
    keeps_attachments(attached_in(old @draft, old @issued), attached_in(@draft, @issued))
  }

// The attachments that the next edition would have.
spec fn attached_in(draft: read Draft?, issued: [Edition]) -> [Attachment] {
  if draft is some(it) { return it.attachments }
  last = issued.last() else return []
  last.attachments
}

spec fn keeps_attachments(before: [Attachment], after: [Attachment]) -> Bool {
  after.size >= before.size
    and every was in before { after.any(now => attachments.have_same_words(was, now)) }
}

// Every one is still there, other than a single one like `gone`.
spec fn keeps_all_but(gone: Attachment, before: [Attachment], after: [Attachment]) -> Bool {
  after.size >= before.size - 1 and every was in before { was == gone or after.has(was) }
}

pub Specification is Json {
  is_saved = true
  version = 2

  fn upgrade(take old: SpecificationV1) -> Specification {
    headings = heading_numbers.found_in(old.issued.map(it => it.text) + [old.draft?.text else ""])
    last_text = old.issued.last()?.text else ""
    entries = old.identifiers.entries.map(it => {
      Entry { ..it, requirement: headings.requirement(it.requirement, last_text) }
    })

    Specification {
      title: old.title,
      log: headings.log(old.log),
      draft: old.draft.map(it => headings.draft(it)),
      issued: old.issued.map(it => headings.edition(it)),
      identifiers: register.restored(entries),
    }
  }
}

// In this version, a Markdown heading's number was part of its name.
data SpecificationV1 {
  title: Text = "",
  log: TestLog = TestLog {},
  draft: Draft? = none,
  issued: List<Edition> = [],
  identifiers: Register = Register(),
}

pub SpecificationV1 is Json

pub fn Specification.new() -> Specification {
  claim agrees(result.issued, result.identifiers.entries)

  Specification {}
}

// A file may have been edited by hand, so its editions have to agree with its register.
pub fn from_backup(text: Str) -> Specification? {
  claim if result is some(it) { agrees(it.issued, it.identifiers.entries) }

  restored = try json.try_decode<Specification>(text)
  entries = restored.identifiers.entries
  is_sound = restored.issued.all(edition => {
    edition.items.all(
      item => 0 <= item.id < entries.size and item.requirement.lies_in(edition.text)
    )
  })

  if not is_sound or not fits_register(restored.issued.last()?.items else [], entries) {
    return none
  }

  if restored.working_draft().text.is_blank() { none } else { restored }
}

// The draft, or else one that would change nothing.
pub fn Specification.working_draft(self) -> Draft { @draft else @as_issued() }

fn Specification.as_issued(self) -> Draft {
  last = @issued.last() else return Draft { text: "" }
  Draft { text: last.text, choices: last.choices, attachments: last.attachments }
}

fn Specification.set_draft(edit self, draft: Draft) {
  @draft = if (Draft { ..draft, taken_back: [], is_overruled: false }) == @as_issued() {
    none
  } else {
    draft
  }
}

pub fn Specification.paste(edit self, text: Str) {
  var draft = @working_draft()
  if text != draft.text and not draft.attachments.is_empty() {
    (before, after) = (text_rows.read(draft.text), text_rows.read(text))
    draft.attachments = attachments.in_order(attachments.carry(draft.attachments, before, after))
  }

  @set_draft(Draft { ..draft, text })
}

// With no title, it goes by the start of its text.
pub fn Specification.rename(edit self, title: Str) {
  first_line = "{@working_draft().text.trim().cut('\n').0.trim_chars(heading_marks)}"
  @title = if not title.is_blank() {
    title.trim()
  } else {
    unicode.truncate(first_line, longest_title)
  }
}

// A choice of none leaves the split as it was proposed.
pub fn Specification.choose(edit self, split: Str, choice: Bool?) {
  var draft = @working_draft()
  if choice is some(is_wanted) {
    draft.choices[split] = is_wanted
  } else {
    _ = draft.choices.swap_remove(split)
  }

  @set_draft(draft)
}

pub fn Specification.attach(edit self, attachment: Attachment) {
  claim @working_draft().attachments.has(attachment)
  claim every was in (old @working_draft()).attachments { @working_draft().attachments.has(was) }

  draft = @working_draft()
  if draft.attachments.has(attachment) { return }
  @set_draft(Draft { ..draft, attachments: attachments.in_order(draft.attachments + [attachment]) })
}

// Puts `now` in the place of a loose attachment. If it still lacks a row, it may look just like
// another that's meant for a different one, so both are kept.
pub fn Specification.point(edit self, was: Attachment, now: Attachment) {
  claim @working_draft().attachments.has(now)
    and keeps_all_but(was, (old @working_draft()).attachments, @working_draft().attachments)

  var draft = @working_draft()
  lacks_row = now.context.at is none or now.target.at is none
  if lacks_row and draft.attachments.find(was) is some(n) {
    draft.attachments[n] = now
    @set_draft(draft)
  } else {
    @detach(was)
    @attach(now)
  }
}

// Removes an attachment, or drops one that's loose.
pub fn Specification.detach(edit self, attachment: Attachment) {
  claim keeps_all_but(attachment, (old @working_draft()).attachments, @working_draft().attachments)

  var draft = @working_draft()
  _ = draft.attachments.remove(draft.attachments.find(attachment) else return)
  @set_draft(draft)
}

// Rules that a requirement has this identifier, or with none, that it's a new one. `key` is from
// `matching.ruling_key`.
pub fn Specification.rule(edit self, key: Str, id: Int?) {
  claim @working_draft().rulings.get(key) == some(id)
  claim @working_draft().text == (old @working_draft()).text

  var draft = @working_draft()
  draft.rulings.retain((_, other) => other is none or other != id)
  draft.rulings[key] = id
  draft.is_overruled = not draft.taken_back.is_empty()
  @draft = draft
}

pub fn Specification.discard_draft(edit self) { @draft = none }

// It does nothing while an attachment is loose.
pub fn Specification.issue(edit self) {
  claim if agrees(old @issued, old @identifiers.entries) and (old @issued).last() is some(before) {
    @issued.last() is some(after)
      and (@issued.size == old @issued.size or keeps_identifiers(before.items, after.items))
  }

  // What's saved is the draft's text, and just the requirements that were found in it.
  claim @issued.size == old @issued.size
    or (@issued.last() is some(it) and is_edition_of(it, old @working_draft()))

  // No attachment of an edition is loose as it's issued.
  claim if @issued.size != old @issued.size and @issued.last() is some(edition) {
    every it in edition.attachments { it.link_in(text_rows.read(edition.text)) is not none }
  }

  claim checklist.keeps_results(old @log, @log)
  claim if (old @renamings(@working_draft().taken_back)).is_empty() { identical(@log, old @log) }

  // A draft that was taken back, and is untouched, gets the identifiers that it had.
  claim if old @draft is some(it)
      and not has_loose(it)
      and gets_its_ids_again(it, old @identifiers.entries) {
    @issued.size == old @issued.size + 1
      and @issued.last() is some(edition)
      and edition.items == it.taken_back
  }

  draft = @working_draft()
  if has_loose(draft) { return }
  found = found_in(draft)
  if not @has_more_to_issue(found) { return }
  @log.follow_headings(@renamings(draft.taken_back))
  pending = pending_ids(@draft, @issued)
  @issued.push(number(edit @identifiers, draft, pending, found))
  @draft = none
}

// Turns the newest edition into the draft again. It does nothing while there's a draft, or if a
// backup was edited so that the edition before can't have its identifiers back.
pub fn Specification.take_back(edit self) {
  claim identical(self, old self) or identical(@issued[..], (old @issued)[..old @issued.size - 1])
  claim if old @draft is not none { identical(self, old self) }
  claim if (old @issued).size > 0
      and not old @has_more_to_issue(found_in(@as_issued()))
      and can_be_put_in_force(items_before(old @issued), old @identifiers.entries) {
    @issued.size == old @issued.size - 1
  }

  // No result or note is erased.
  claim checklist.keeps_results(old @log, @log)
  claim if @renamings(@working_draft().taken_back).is_empty() { identical(@log, old @log) }

  claim if @issued.size != old @issued.size and (old @issued).last() is some(last) {
    @draft is some(draft) and is_draft_of(draft, last)
  }

  // No identifier is freed, and one that's no longer in force stays with the requirement that it
  // had.
  claim every id, was in old @identifiers.entries {
    now = @identifiers.entries[id]
    if now.is_out_of_force { now.requirement == was.requirement }
  }

  // The draft meets what `issue` asks, to give it the same identifiers again.
  claim if @issued.size != old @issued.size
      and agrees(old @issued, old @identifiers.entries)
      and newest_kept_identifiers(old @issued) {
    @draft is some(draft) and gets_its_ids_again(draft, @identifiers.entries)
  }

  last = copy @issued.last() else return
  if @has_more_to_issue(found_in(@as_issued())) { return }
  @identifiers = with_in_force(copy @identifiers, items_before(@issued)) else return
  prove if agrees(old @issued, old @identifiers.entries) and newest_kept_identifiers(@issued) {
    is_allowed_numbering(@identifiers.entries, last.items)
  } by {
    keeps_its_identifiers(items_before(@issued), last.items, @identifiers.entries)
  }

  rulings =
    last.rulings else rulings_behind(last, @issued[..@issued.size - 1], @identifiers.entries)
  @draft = Draft { ..@as_issued(), rulings, taken_back: last.items }
  _ = @issued.pop()
  @log.follow_headings(@renamings(last.items).map(it => it.reversed()))
}

// The requirements of the edition before the newest.
fn items_before(issued: [Edition]) -> List<Numbered> { issued.get(issued.size - 2)?.items else [] }

// The newest edition left each unchanged requirement its identifier, as `issue` always does.
spec fn newest_kept_identifiers(issued: [Edition]) -> Bool {
  keeps_identifiers(items_before(issued), issued.last()?.items else [])
}

// Issuing this draft would give each requirement the identifier that it had when it was taken back.
spec fn gets_its_ids_again(draft: Draft, entries: [Entry]) -> Bool {
  opaque
  needs_no_matching(entries, draft, found_in(draft))
    and can_be_put_in_force(draft.taken_back, entries)
}

spec fn is_draft_of(draft: Draft, edition: Edition) -> Bool {
  draft.text == edition.text
    and identical(draft.choices, edition.choices)
    and draft.attachments == edition.attachments
    and (edition.rulings is none or edition.rulings == draft.rulings)
    and draft.taken_back == edition.items
    and not draft.is_overruled
}

// Taking an edition back and issuing it again gives the same text, requirements, identifiers,
// results and notes. Nothing calls this, since it's only here to be proved.
pub fn is_issued_again(before: Specification) -> ProofOnly<Bool> {
  claim result

  var taken = copy before
  taken.take_back()
  var again = copy taken
  again.issue()
  last = before.issued.last() else return proof_only(true)
  if taken.issued.size == before.issued.size or has_loose(taken.working_draft()) {
    return proof_only(true)
  }

  is_renamed = not taken.renamings(taken.working_draft().taken_back).is_empty()
  proof_only(
    if agrees(before.issued, before.identifiers.entries)
        and newest_kept_identifiers(before.issued) {
      again.issued.size == before.issued.size
        and again.issued.last() is some(it)
        and it.text == last.text
        and it.items == last.items
        and checklist.keeps_results(before.log, again.log)
        and (is_renamed or identical(again.log, before.log))
    }
  )
}

fn Specification.renamings(self, taken_back: [Numbered]) -> List<Renaming> {
  last = @issued.last() else return []
  checklist.renamings(last.items, found_in(@as_issued()), taken_back)
}

// The edition was matched before the identifiers that it added were in the register.
fn rulings_behind(edition: Edition, earlier: [Edition], entries: [Entry]) -> Rulings {
  used = (earlier.flat_map(it => it.ids()).max() else -1) + 1
  found = edition.items.map(item => item.requirement)
  matching.rulings_behind(entries.first_items(used), found, edition.ids())
}

spec fn is_edition_of(edition: Edition, draft: Draft) -> Bool {
  (findings, rows) = (analysis.analyze(draft.text, draft.choices), text_rows.read(draft.text))
  governing = attachments.governing(draft.attachments, rows)
  found = requirements.gather(draft.text, findings, rows, governing)
  edition.text == draft.text
    and edition.attachments == draft.attachments
    and edition.items.map(item => item.requirement) == found
}

// `found` has the working draft's requirements. If a later version of the page reads the issued
// text differently, that counts as a draft too.
pub fn Specification.has_more_to_issue(self, found: [Requirement]) -> Bool {
  @draft is not none or @in_force().map(item => item.requirement) != found
}

// The requirements of the last edition to be issued.
pub fn Specification.in_force(self) -> List<Numbered> {
  @issued.last_items(1).flat_map(last => last.items)
}

// What a taken-back edition added, while its draft stands.
pub fn Specification.pending(self) -> List<Numbered> {
  ids = pending_ids(@draft, @issued)
  (@draft?.taken_back else []).filter(item => ids.has(item.id))
}

// The edition that the draft would be, or else the last to be issued.
pub fn Specification.newest(self, found: [Requirement]) -> Edition {
  if not @has_more_to_issue(found) { return @issued.last() else Edition {} }
  var scratch = copy @identifiers
  number(edit scratch, @working_draft(), pending_ids(@draft, @issued), found)
}
