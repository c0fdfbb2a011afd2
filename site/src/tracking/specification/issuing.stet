// Turning the draft into an edition, which fixes its identifiers.
part of specification

// The edition that the draft would be, or else the last to be issued.
pub fn Specification.newest(self, found: [Requirement]) -> Edition {
  if not @has_more_to_issue(found) { return @issued.last() else Edition {} }
  var scratch = copy @identifiers
  number(edit scratch, @working_draft(), pending_ids(@draft, @issued), found)
}

// It does nothing while an attachment is loose.
pub fn Specification.issue(edit self) {
  claim if agrees(old @issued, old @identifiers.entries) and (old @issued).last() is some(before) {
    @issued.last() is some(after)
      and (@issued.size == old @issued.size or keeps_identifiers(before.items, after.items))
  }

  // What's saved is the draft's text, and just the requirements that were found in it.
  claim @issued.size == old @issued.size
    or (@issued.last() is some(it) and is_edition_of(it, old @working_draft()))

  // No attachment of an edition is loose as it's issued.
  claim if @issued.size != old @issued.size and @issued.last() is some(edition) {
    every it in edition.attachments { it.link_in(text_rows.read(edition.text)) is not none }
  }

  claim checklist.keeps_results(old @log, @log)
  claim if (old @renamings(@working_draft().taken_back)).is_empty() { identical(@log, old @log) }

  // A draft that was taken back, and is untouched, gets the identifiers that it had.
  claim if old @draft is some(it)
      and not has_loose(it)
      and gets_its_ids_again(it, old @identifiers.entries) {
    @issued.size == old @issued.size + 1
      and @issued.last() is some(edition)
      and edition.items == it.taken_back
  }

  draft = @working_draft()
  if has_loose(draft) { return }
  found = found_in(draft)
  if not @has_more_to_issue(found) { return }
  @log.follow_headings(@renamings(draft.taken_back))
  pending = pending_ids(@draft, @issued)
  @issued.push(number(edit @identifiers, draft, pending, found))
  @draft = none
}

spec fn is_edition_of(edition: Edition, draft: Draft) -> Bool {
  (findings, rows) = (analysis.analyze(draft.text, draft.choices), text_rows.read(draft.text))
  governing = attachments.governing(draft.attachments, rows)
  found = requirements.gather(draft.text, findings, rows, governing)
  edition.text == draft.text
    and edition.attachments == draft.attachments
    and edition.items.map(item => item.requirement) == found
}

// Issuing this draft would give each requirement the identifier that it had when it was taken back.
spec fn gets_its_ids_again(draft: Draft, entries: [Entry]) -> Bool {
  opaque
  needs_no_matching(entries, draft, found_in(draft))
    and can_be_put_in_force(draft.taken_back, entries)
}

// The last edition's headings that this version of the page names differently.
fn Specification.renamings(self, taken_back: [Numbered]) -> List<Renaming> {
  last = @issued.last() else return []
  checklist.renamings(last.items, found_in(@as_issued()), taken_back)
}
