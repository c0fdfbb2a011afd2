// One version of the customer's text with its numbered requirements, and how it differs from the
// last.
import json { Json }
import ../splitting/breakdown { Choices }
import ./attachments { Attachment }
import ./matching { Rulings }
import ./requirements { Requirement }

pub data Numbered is Json { key id: Int, requirement: Requirement }

pub data Edition is Json {
  text: Text = "",
  choices: Choices = Map(),
  // It's none in an edition that was issued before these were kept.
  rulings: Rulings? = none,
  attachments: List<Attachment> = [],
  items: List<Numbered> = [],
}

pub table Fate | label: Str {
  reworded     | "Reworded"
  moved        | "Moved"
  new_context  | "Context changed"
  added        | "New"
  reinstated   | "Reinstated"
  retired      | "Retired"
  unchanged    | "Unchanged"
}

// `requirement` is the identifier's latest, and `before` is what it had in the previous edition. If
// it's pending, that's the edition that was taken back.
pub data Change {
  key id: Int,
  fate: Fate,
  requirement: Requirement,
  before: Requirement?,
  is_pending: Bool = false,
}

// What became of each identifier. Those in the edition come first, in its order.
pub fn changes(earlier: [Edition], edition: Edition, pending: [Numbered] = []) -> List<Change> {
  previous = earlier.last_items(1).flat_map(last => last.items) + pending
  pending_ids = Set.of(pending.map(item => item.id))
  previous_by_id = Map.of(previous, item => (item.id, item.requirement))
  ever_issued = Set.of(earlier.flat_map(it => it.ids()))
  var found = edition.items.map(item => {
    before = copy previous_by_id.get(item.id)
    (fate, is_pending) = (fate_of(item, before, ever_issued), pending_ids.has(item.id))

    // To whoever has the edition before, it's still new.
    is_new = is_pending and fate == :unchanged and not earlier.is_empty()
    Change {
      id: item.id,
      fate: if is_new { :added } else { fate },
      requirement: item.requirement,
      before,
      is_pending,
    }
  })

  surviving = Set.of(edition.ids())
  for item in previous {
    if surviving.has(item.id) { continue }
    found.push(Change {
      id: item.id,
      fate: :retired,
      requirement: item.requirement,
      before: item.requirement,
      is_pending: pending_ids.has(item.id),
    })
  }

  found
}

pub fn Edition.ids(self) -> List<Int> { @items.map(item => item.id) }

fn fate_of(item: Numbered, before: read Requirement?, ever_issued: Set<Int>) -> Fate {
  was = before else return if ever_issued.has(item.id) { :reinstated } else { :added }
  if was.wording != item.requirement.wording { return :reworded }
  if was.section != item.requirement.section { return :moved }
  if was.context != item.requirement.context { :new_context } else { :unchanged }
}
