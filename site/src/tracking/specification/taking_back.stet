// Turning the newest edition into the draft again. pending.stet says what becomes of the
// identifiers that it added.
part of specification

// It does nothing while there's a draft, or if a backup was edited so that the edition before can't
// have its identifiers back.
pub fn Specification.take_back(edit self) {
  claim identical(self, old self) or identical(@issued[..], (old @issued)[..old @issued.size - 1])
  claim if old @draft is not none { identical(self, old self) }
  claim if (old @issued).size > 0
      and not old @has_more_to_issue(found_in(@as_issued()))
      and can_be_put_in_force(items_before(old @issued), old @identifiers.entries) {
    @issued.size == old @issued.size - 1
  }

  // No result or note is erased.
  claim checklist.keeps_results(old @log, @log)
  claim if @renamings(@working_draft().taken_back).is_empty() { identical(@log, old @log) }

  claim if @issued.size != old @issued.size and (old @issued).last() is some(last) {
    @draft is some(draft) and is_draft_of(draft, last)
  }

  // No identifier is freed, and one that's no longer in force stays with the requirement that it
  // had.
  claim every id, was in old @identifiers.entries {
    now = @identifiers.entries[id]
    if now.is_out_of_force { now.requirement == was.requirement }
  }

  // The draft meets what `issue` asks, to give it the same identifiers again.
  claim if @issued.size != old @issued.size
      and agrees(old @issued, old @identifiers.entries)
      and newest_kept_identifiers(old @issued) {
    @draft is some(draft) and gets_its_ids_again(draft, @identifiers.entries)
  }

  last = copy @issued.last() else return
  if @has_more_to_issue(found_in(@as_issued())) { return }
  @identifiers = with_in_force(copy @identifiers, items_before(@issued)) else return
  prove if agrees(old @issued, old @identifiers.entries) and newest_kept_identifiers(@issued) {
    is_allowed_numbering(@identifiers.entries, last.items)
  } by {
    keeps_its_identifiers(items_before(@issued), last.items, @identifiers.entries)
  }

  rulings =
    last.rulings else rulings_behind(last, @issued[..@issued.size - 1], @identifiers.entries)
  @draft = Draft { ..@as_issued(), rulings, taken_back: last.items }
  _ = @issued.pop()
  @log.follow_headings(@renamings(last.items).map(it => it.reversed()))
}

// The requirements of the edition before the newest.
fn items_before(issued: [Edition]) -> List<Numbered> { issued.get(issued.size - 2)?.items else [] }

// The edition was matched before the identifiers that it added were in the register.
fn rulings_behind(edition: Edition, earlier: [Edition], entries: [Entry]) -> Rulings {
  used = (earlier.flat_map(it => it.ids()).max() else -1) + 1
  found = edition.items.map(item => item.requirement)
  matching.rulings_behind(entries.first_items(used), found, edition.ids())
}

spec fn is_draft_of(draft: Draft, edition: Edition) -> Bool {
  draft.text == edition.text
    and identical(draft.choices, edition.choices)
    and draft.attachments == edition.attachments
    and (edition.rulings is none or edition.rulings == draft.rulings)
    and draft.taken_back == edition.items
    and not draft.is_overruled
}

// The newest edition left each unchanged requirement its identifier, as `issue` always does.
spec fn newest_kept_identifiers(issued: [Edition]) -> Bool {
  keeps_identifiers(items_before(issued), issued.last()?.items else [])
}

// Taking an edition back and issuing it again gives the same text, requirements, identifiers,
// results and notes. Nothing calls this, since it's only here to be proved.
pub fn is_issued_again(before: Specification) -> ProofOnly<Bool> {
  claim result

  var taken = copy before
  taken.take_back()
  var again = copy taken
  again.issue()
  last = before.issued.last() else return proof_only(true)
  if taken.issued.size == before.issued.size or has_loose(taken.working_draft()) {
    return proof_only(true)
  }

  is_renamed = not taken.renamings(taken.working_draft().taken_back).is_empty()
  proof_only(
    if agrees(before.issued, before.identifiers.entries)
        and newest_kept_identifiers(before.issued) {
      again.issued.size == before.issued.size
        and again.issued.last() is some(it)
        and it.text == last.text
        and it.items == last.items
        and checklist.keeps_results(before.log, again.log)
        and (is_renamed or identical(again.log, before.log))
    }
  )
}
