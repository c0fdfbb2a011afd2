// Gives an edition's requirements their identifiers, and says how editions and the register agree.
import ./drafts { Draft }
import ./editions { Edition, Numbered }
import ./matching
import ./register { Entry, Register }
import ./requirements { Requirement }

// The identifiers in force are just those of the last edition, and stand for the same requirements.
pub spec fn agrees(issued: [Edition], entries: [Entry]) -> Bool {
  last = issued.last() else return every entry in entries { entry.is_out_of_force }
  shows_in_force(last.items, entries)
}

pub spec fn shows_in_force(items: [Numbered], entries: [Entry]) -> Bool {
  are_listed = every id, entry in entries {
    entry.is_out_of_force or items.any(item => item.id == id)
  }

  are_listed and every n, item in items {
    entries.get(item.id) == Entry { requirement: item.requirement }
      and every earlier in 0..n { items[earlier].id != item.id }
  }
}

// The same, as a check that can run.
pub fn fits_register(items: [Numbered], entries: [Entry]) -> Bool {
  claim if result { shows_in_force(items, entries) }

  var seen = Set<Int>()
  for n, item in items {
    invariant every id: Int {
      seen.has(id) == any done in items[..n] { done.id == id }
    }

    if seen.has(item.id) or entries.get(item.id) != (Entry { requirement: item.requirement }) {
      return false
    }

    seen.add(item.id)
  }

  every id, entry in entries { entry.is_out_of_force or seen.has(id) }
}

// The edition that a draft becomes. `found` has its requirements.
pub fn number(
  edit identifiers: Register,
  draft: Draft,
  pending: Set<Int>,
  found: [Requirement],
) -> Edition {
  claim result.text == draft.text and result.attachments == draft.attachments
  claim result.items.size == found.size
  claim every n, item in result.items { item.requirement == found[n] }
  claim shows_in_force(result.items, identifiers.entries)
  claim register.keeps_retired(old identifiers.entries, identifiers.entries, pending)
  claim matching.keeps_unchanged(
    old identifiers.entries,
    found,
    result.items.map(item => some(item.id)),
  )

  claim if needs_no_matching(old identifiers.entries, draft, found)
      and can_be_put_in_force(draft.taken_back, old identifiers.entries) {
    result.items == draft.taken_back
  }

  proposed = ids_as_before(identifiers.entries, draft, found) else matching.propose(
    identifiers.entries,
    found,
    draft.rulings,
    corrected: matching.corrections(
      identifiers.entries, draft.taken_back, pending, found, draft.rulings,
    ),
  )
  ids = identifiers.issue(found, proposed, pending: pending)
  items = List.filled_by(found.size, n => Numbered { id: ids[n], requirement: found[n] })
  Edition {
    text: draft.text,
    choices: draft.choices,
    rulings: draft.rulings,
    attachments: draft.attachments,
    items,
  }
}

// An edition that was taken back and has the same requirements isn't matched afresh, which could
// swap twins. But even that can't take an identifier from a requirement that hasn't changed.
fn ids_as_before(entries: [Entry], draft: Draft, found: [Requirement]) -> List<Int?>? {
  claim (result is not none) == needs_no_matching(entries, draft, found)
  claim if result is some(ids) {
    ids == draft.taken_back.map(item => some(item.id))
      and matching.is_one_each(ids)
      and matching.keeps_unchanged(entries, found, ids)
  }

  if draft.is_overruled or draft.taken_back.map(item => item.requirement) != found { return none }
  ids = draft.taken_back.map(item => some(item.id))
  if matching.is_sound(entries, found, ids) { ids } else { none }
}

// The draft has just the requirements that were taken back, and can give each the identifier that
// it had.
pub spec fn needs_no_matching(entries: [Entry], draft: Draft, found: [Requirement]) -> Bool {
  not draft.is_overruled
    and draft.taken_back.map(item => item.requirement) == found
    and is_allowed_numbering(entries, draft.taken_back)
}

// No two have the same identifier, and none takes one from a requirement that hasn't changed.
pub spec fn is_allowed_numbering(entries: [Entry], items: [Numbered]) -> Bool {
  ids = items.map(item => some(item.id))
  matching.is_one_each(ids)
    and matching.keeps_unchanged(entries, items.map(item => item.requirement), ids)
}

// Puts an earlier edition's identifiers in force. Every other goes out of force and isn't freed,
// since it may have been exported or tested.
pub fn with_in_force(take identifiers: Register, items: [Numbered]) -> Register? {
  claim if can_be_put_in_force(items, old identifiers.entries) { result is not none }
  claim if result is some(it) {
    shows_in_force(items, it.entries)
      and register.keeps_retired(old identifiers.entries, it.entries, Set())
      and every id, was in old identifiers.entries {
        if it.entries[id].is_out_of_force { it.entries[id].requirement == was.requirement }
      }
  }

  ids = identifiers.issue(items.map(item => item.requirement), items.map(item => some(item.id)))
  if ids == items.map(item => item.id) { identifiers } else { none }
}

// The register would give each of them its identifier.
pub spec fn can_be_put_in_force(items: [Numbered], entries: [Entry]) -> Bool {
  register.can_give(entries, items.map(item => item.requirement), items.map(item => some(item.id)))
}

// A requirement with the same wording under the same heading keeps its identifier. If a heading has
// that wording twice, in either edition, the twins may change places.
pub spec fn keeps_identifiers(before: [Numbered], after: [Numbered]) -> Bool {
  every was in before {
    every now in after {
      if are_alike(was, now) {
        before.any(twin => twin.id == now.id and are_alike(twin, now))
          or after.any(twin => twin.id == was.id and are_alike(twin, was))
      }
    }
  }
}

spec fn are_alike(a: Numbered, b: Numbered) -> Bool {
  a.requirement.wording == b.requirement.wording and a.requirement.section == b.requirement.section
}

// What holds between two editions holds between the register and the second, once the first is in
// force.
pub proof fn keeps_its_identifiers(before: [Numbered], after: [Numbered], entries: [Entry]) {
  claim if shows_in_force(before, entries) and keeps_identifiers(before, after) {
    matching.keeps_unchanged(
      entries,
      after.map(item => item.requirement),
      after.map(item => some(item.id)),
    )
  }
}
