// An identifier that has been given out is in one of three states.
// - It's *in force* if the last edition to be issued has it.
// - It's *pending* if a draft that was taken back has it, and no issued edition does. Its
//   requirement can still be corrected and keep it, as `matching.corrections` works out.
// - Otherwise it's *retired*, and only comes back for the very requirement that it had.
//
// The register only records whether it's in force. The rest follows from the draft, so a pending
// identifier is retired as soon as its draft ends without it, with nothing to update.
import ./drafts { Draft }
import ./editions { Edition }

// One that the taken-back edition had only brought back from retirement isn't pending, since an
// earlier edition has it.
pub spec fn is_pending(draft: read Draft?, issued: [Edition], id: Int) -> Bool {
  it = draft else return false
  it.taken_back.any(item => item.id == id) and every edition in issued {
    every item in edition.items { item.id != id }
  }
}

pub fn pending_ids(draft: read Draft?, issued: [Edition]) -> Set<Int> {
  claim every id: Int { result.has(id) == is_pending(draft, issued, id) }

  it = draft else return Set()
  if it.taken_back.is_empty() { return Set() }
  given = Set.of(issued.flat_map(edition => edition.ids()))
  Set.of(it.taken_back.map(item => item.id).filter(id => not given.has(id)))
}
