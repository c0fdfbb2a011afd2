// The page's state: the saved specifications, the one that's open, and what follows from it.
import page
import storage
import ./analysis
import ./reading/text_rows
import ./splitting/breakdown { Split }
import ./tracking/attachments { Attachment, Side }
import ./tracking/checklist { Row, Status }
import ./tracking/editions
import ./tracking/matching
import ./tracking/register
import ./tracking/requirements { Requirement }
import ./tracking/specification { Specification }

live saved = storage.records<Specification>("specifications")

// Each tab has its own, so that two specifications can be open side by side.
live chosen_key = storage.slot("open", "", area: :session)

var wants_another = false

pub live is_loading = @saved.is_loading
pub live is_starting = @wants_another or @saved.all.is_empty()
pub live has_unreadable = not @saved.unreadable.is_empty()

pub live open_key = if @saved.all.has(@chosen_key.value) {
  @chosen_key.value
} else {
  @saved.all.keys().last() else ""
}

pub live titles = @saved.all.map((key, it) => (key, it.title))
pub live open = @saved.all.get(@open_key) else Specification()

live draft = @open.working_draft()
pub live source = @draft.text
pub live findings = analysis.analyze(@source, @draft.choices)
pub live rows = text_rows.read(@source)
pub live governing = attachments.governing(@draft.attachments, @rows)
live found = requirements.gather(@source, @findings, @rows, @governing)

pub live attached = attachments.by_context(@draft.attachments, @rows)
pub live loose = attachments.loose(@draft.attachments, @rows)

pub live marked = Set.of(
  List.filled_by(@rows.size, n => n).filter(n => @rows[n].may_govern and not @attached.has(n))
)

// The newest edition is the draft, if there is one.
pub live newest = @open.newest(@found)
pub live is_draft = @open.has_more_to_issue(@found)
pub live newest_number = @open.issued.size + (if @is_draft { 1 } else { 0 })
live pending = @open.pending()

pub live changes =
  editions.changes(@open.issued.first_items(max(@newest_number - 1, 0)), @newest, pending: @pending)

// Even a first edition has something to be compared with, once it's been taken back.
pub live has_changes = @newest_number > 1 or not @pending.is_empty()

live issued_items = @open.in_force()
pub live in_force = Map.of(@issued_items, item => (item.id, item.requirement))
pub live checklist_rows = checklist.rows(@issued_items, @open.log)

// Otherwise a tab that was never told what to open would jump to one that another tab adds.
task stay_on_open {
  restart on @open_key

  if not @open_key.is_empty() { @chosen_key.set(@open_key) }
}

// The identifiers of a row's requirements.
pub fn labels_in(row: Int) -> List<Text> {
  finding = @findings[row]
  @newest.items[finding.offset..].first_items(finding.pieces.size).map(it => register.label(it.id))
}

pub fn start(title: Str, text: Str) {
  var started = Specification()
  started.paste(text)
  started.rename(title)
  add(started)
}

pub fn add(added: Specification) {
  key = page.uuid()
  @saved.set(key, added)
  switch_to(key)
}

pub fn ask_for_another() { @wants_another = true }

pub fn switch_to(key: Str) {
  @chosen_key.set(key)
  @wants_another = false
}

pub fn delete(key: Str) { @saved.remove(key) }

pub fn choose(split: Split, is_wanted: Bool) {
  is_as_proposed = is_wanted == (split.doubt is none)
  @saved.change(
    @open_key,
    it => it.choose(split.key, if is_as_proposed { none } else { is_wanted }),
  )
}

pub fn attach(context: Int, target: Int) {
  made = Attachment {
    context: attachments.end_at(@rows[context]),
    target: attachments.end_at(@rows[target]),
  }

  @saved.change(@open_key, it => it.attach(made))
}

// The attachment stays loose if its other side still needs a row.
pub fn point(attachment: Attachment, side: Side, row: Int) {
  pointed = attachment.pointed_at(side, @rows[row])
  @saved.change(@open_key, it => it.point(attachment, pointed))
}

pub fn detach(attachment: Attachment) { @saved.change(@open_key, it => it.detach(attachment)) }

pub fn revise(title: Str, text: Str) {
  @saved.change(@open_key, it => {
    it.paste(text)
    it.rename(title)
  })
}

pub fn rule(requirement: Requirement, id: Int?) {
  key = matching.ruling_key(requirement, @found, @draft.rulings)
  @saved.change(@open_key, it => it.rule(key, id))
}

pub fn discard_draft() { @saved.change(@open_key, it => it.discard_draft()) }

pub fn issue() { @saved.change(@open_key, it => it.issue()) }

pub fn take_back() { @saved.change(@open_key, it => it.take_back()) }

pub fn mark(row: Row, status: Status) { @saved.change(@open_key, it => it.log.mark(row, status)) }

pub fn set_note(id: Int, note: Str) { @saved.change(@open_key, it => it.log.notes[id] = note) }
