// Gives out identifiers. Matching only proposes which to reuse, and the register has the last word.
import json { Json }
import ./requirements { Requirement }

// An identifier's requirement as it was last issued. One that's out of force is retired, unless
// it's pending, as pending.stet says.
pub data Entry { requirement: Requirement, is_out_of_force: Bool = false }
pub Entry is Json { is_out_of_force as "is_retired" }

pub fn Entry.is_in_force(self) -> Bool { not @is_out_of_force }

// An identifier is a position in `entries`, which never gets shorter.
pub type Register { pub readonly entries: List<Entry> = [] }

pub Register is Json

// No identifier is forgotten, and one that's retired stays with the same words, heading and
// context.
pub spec fn keeps_retired(before: [Entry], after: [Entry], pending: Set<Int>) -> Bool {
  after.size >= before.size and every id, was in before {
    if was.is_out_of_force and not pending.has(id) {
      after[id].requirement.wording == was.requirement.wording
        and after[id].requirement.section == was.requirement.section
        and after[id].requirement.context == was.requirement.context
    }
  }
}

pub fn Register.new() -> Register { Register {} }

// This is only for upgrading saved work.
pub fn restored(take entries: List<Entry>) -> Register { Register { entries } }

pub fn label(id: Int) -> Text { "REQ-{(id + 1).zero_pad(3)}" }

// Numbers an edition's requirements, and retires the identifiers that none of them got. Those
// that are `pending` can be reworded, as those in force can.
pub fn Register.issue(
  edit self,
  edition: [Requirement],
  proposed: [Int?],
  pending: Set<Int> = Set(),
) -> List<Int> {
  require proposed.size == edition.size
  claim keeps_retired(old @entries, @entries, pending)
  claim result.size == edition.size
  claim every n, id in result { @entries.get(id) == Entry { requirement: edition[n] } }
  claim every n, id in result { not result[..n].has(id) }
  claim every id, entry in @entries { entry.is_out_of_force == not result.has(id) }

  // An identifier is reused only if that was proposed, and always if it's in force or pending, and
  // is still free.
  claim every n, id in result { id >= old @entries.size or proposed[n] == id }
  claim every n, wish in proposed {
    if wish is some(id)
        and (old @entries).get(id) is some(entry)
        and (not entry.is_out_of_force or pending.has(id))
        and not result[..n].has(id) {
      result[n] == id
    }
  }

  // So is one that's retired, for the very requirement that it has. Any other keeps its
  // requirement.
  claim if can_give(old @entries, edition, proposed) { result.map(id => some(id)) == proposed }
  claim every id, was in old @entries {
    result.has(id) or @entries[id].requirement == was.requirement
  }

  before = copy @entries
  @entries = before.map(entry => Entry { ..entry, is_out_of_force: true })
  var ids = List<Int>()
  for n, requirement in edition {
    if proposed[n] is some(id)
        and may_reuse(before, pending, id, requirement)
        and @entries[id].is_out_of_force {
      @entries[id] = Entry { requirement }
      ids.push(id)
    } else {
      ids.push(@entries.size)
      @entries.push(Entry { requirement })
    }
  }

  ids
}

// Each requirement is to have an identifier of its own, which is in force or was last its own.
pub spec fn can_give(entries: [Entry], edition: [Requirement], ids: [Int?]) -> Bool {
  every n, wish in ids {
    wish is some(id)
      and entries.get(id) is some(entry)
      and (not entry.is_out_of_force or entry.requirement.is_same_as(edition[n]))
      and every earlier in 0..n { ids[earlier] != wish }
  }
}

fn may_reuse(entries: [Entry], pending: Set<Int>, id: Int, requirement: Requirement) -> Bool {
  entry = entries.get(id) else return false
  entry.is_in_force() or pending.has(id) or entry.requirement.is_same_as(requirement)
}
