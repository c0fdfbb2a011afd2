// One version of the customer's text with its numbered requirements, and how it differs from the
// last.
import json { Json }
import ../splitting/breakdown { Choices }
import ./attachments { Attachment }
import ./matching { Rulings }
import ./requirements { Requirement }

pub data Numbered is Json { key id: Int, requirement: Requirement }

pub data Edition is Json {
  text: Text = "",
  choices: Choices = Map(),
  // It's none in an edition that was issued before these were kept.
  rulings: Rulings? = none,
  attachments: List<Attachment> = [],
  items: List<Numbered> = [],
}

pub table Fate | label: Str {
  reworded     | "Reworded"
  moved        | "Moved"
  new_context  | "Context changed"
  added        | "New"
  reinstated   | "Reinstated"
  retired      | "Retired"
  unchanged    | "Unchanged"
}

// `requirement` is the identifier's latest, and `before` is what it had in the previous edition.
pub data Change { key id: Int, fate: Fate, requirement: Requirement, before: Requirement? }

// What became of each identifier. Those in the edition come first, in its order.
pub fn changes(earlier: [Edition], edition: Edition) -> List<Change> {
  previous = earlier.last_items(1).flat_map(last => last.items)
  previous_by_id = Map.of(previous, item => (item.id, item.requirement))
  ever_issued = Set.of(earlier.flat_map(it => it.ids()))
  var found = edition.items.map(item => {
    before = copy previous_by_id.get(item.id)
    Change {
      id: item.id,
      fate: fate_of(item, before, ever_issued),
      requirement: item.requirement,
      before,
    }
  })

  surviving = Set.of(edition.ids())
  for item in previous {
    if surviving.has(item.id) { continue }
    found.push(Change {
      id: item.id,
      fate: :retired,
      requirement: item.requirement,
      before: item.requirement,
    })
  }

  found
}

pub fn Edition.ids(self) -> List<Int> { @items.map(item => item.id) }

fn fate_of(item: Numbered, before: read Requirement?, ever_issued: Set<Int>) -> Fate {
  was = before else return if ever_issued.has(item.id) { :reinstated } else { :added }
  if was.wording != item.requirement.wording { return :reworded }
  if was.section != item.requirement.section { return :moved }
  if was.context != item.requirement.context { :new_context } else { :unchanged }
}
