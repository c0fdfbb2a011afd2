// Proposes which identifier each requirement of a new edition should keep.
import ../reading/lexicon
import ../reading/span { Span }
import ../reading/words
import ./actors { Cast }
import ./editions { Numbered }
import ./register { Entry }
import ./requirements { Requirement }

// What the engineer has said about a requirement: that it has this identifier, or that it's new.
pub type Rulings = Map<Text, Int?>

// A ruling should outlast a change of context, so that's only in its key if it tells twins apart,
// or did when the requirement was last ruled on.
pub fn ruling_key(requirement: Requirement, edition: [Requirement], rulings: Rulings) -> Text {
  full = key_with_context(requirement)
  has_twin = edition.any(it => it.is_twin_of(requirement) and not it.is_same_as(requirement))
  if has_twin or rulings.has(full) { full } else { plain_key(requirement) }
}

fn plain_key(requirement: Requirement) -> Text { "{requirement.section}\n{requirement.wording}" }

fn key_with_context(requirement: Requirement) -> Text {
  "{plain_key(requirement)}\n{requirement.context.join("\n")}"
}

// A draft that an earlier version of the page saved has its rulings by wording alone.
fn ruling_on(requirement: Requirement, rulings: Rulings) -> Int?? {
  for key in [key_with_context(requirement), plain_key(requirement)] {
    if rulings.has(key) { return rulings.get(key) }
  }

  rulings.get(requirement.wording)
}

// How alike two wordings have to be, as a percentage, to be taken for one requirement.
const least_likeness = 55

// The identifier for each requirement so far, and those that have been given out.
type Pairing { ids: List<Int?>, taken: Set<Int> = Set() }
  claim is_one_each(@ids)
  claim every id: Int { @taken.has(id) == @ids.has(id) }

pub spec fn is_one_each(ids: [Int?]) -> Bool {
  every n, id in ids {
    id is none or every earlier in 0..n { ids[earlier] != id }
  }
}

// No match is ever undone.
spec fn extends(before: [Int?], after: [Int?]) -> Bool {
  after.size == before.size and every n, id in before { id is none or after[n] == id }
}

// Whether a requirement is just what an identifier in force stands for, context aside.
pub spec fn is_unchanged(entries: [Entry], id: Int?, requirement: Requirement) -> Bool {
  entry = entries.get(id else -1) else return false
  not entry.is_out_of_force
    and entry.requirement.wording == requirement.wording
    and entry.requirement.section == requirement.section
}

// An unchanged requirement keeps its identifier. Where a heading has the same wording twice, it may
// have its twin's instead, or go without if its twin has this one.
pub spec fn keeps_unchanged(entries: [Entry], edition: [Requirement], ids: [Int?]) -> Bool {
  ids.size == edition.size and every n, requirement in edition {
    every id in 0..entries.size {
      if is_unchanged(entries, id, requirement) {
        is_unchanged(entries, ids[n], requirement)
          or any twin, other in edition { ids[twin] == id and is_unchanged(entries, id, other) }
      }
    }
  }
}

fn Pairing.offer(edit self, n: Int, id: Int) {
  claim extends(old @ids, @ids)

  if @is_open(n, id) {
    @ids[n] = id
    @taken.add(id)
  }
}

fn Pairing.is_open(self, n: Int, id: Int) -> Bool { @ids[n] is none and not @taken.has(id) }

// The surest evidence goes first, so a lookalike can't take an identifier from a survivor.
// `corrected` is from `corrections`.
pub fn propose(
  entries: [Entry],
  edition: [Requirement],
  rulings: Rulings,
  corrected: [Int?] = [],
) -> List<Int?> {
  claim is_one_each(result)
  claim keeps_unchanged(entries, edition, result)

  twins = with_same_wording(entries, edition)
  var pairing = pair_unchanged(entries, edition, twins)
  spec unchanged = pairing.ids
  for n, requirement in edition {
    // The later passes only fill gaps.
    invariant extends(unchanged, pairing.ids)

    if ruling_on(requirement, rulings) is some(some(id))
        and entries.get(id)?.is_in_force() == true {
      pairing.offer(n, id)
    }
  }

  for n, wish in corrected {
    invariant extends(unchanged, pairing.ids)

    if wish is some(id) { pairing.offer(n, id) }
  }

  left = twins.filter(((n, id)) => pairing.is_open(n, id))
  for (n, id) in left.sorted_by(((n, id)) => distance(entries[id].requirement, edition[n])) {
    invariant extends(unchanged, pairing.ids)

    is_back = entries[id].requirement.is_same_as(edition[n])
    is_open = entries[id].is_in_force() or corrected.has(id)
    has_moved = is_open and ruling_on(edition[n], rulings) is none
    if is_back or has_moved { pairing.offer(n, id) }
  }

  pair_lookalikes(edit pairing, entries, edition, rulings)
  pairing.ids
}

// The pending identifier, if any, that each requirement would have in a revision of the edition
// that was taken back.
pub fn corrections(
  entries: [Entry],
  taken_back: [Numbered],
  pending: Set<Int>,
  edition: [Requirement],
  rulings: Rulings,
) -> List<Int?> {
  if pending.is_empty() { return [] }
  issued = Map.of(taken_back, item => (item.id, Entry { requirement: item.requirement }))
  as_issued = List.filled_by(entries.size, id => issued.get(id)
    else Entry { ..entries[id], is_out_of_force: true })
  revised = propose(as_issued, edition, rulings)

  // What that edition has word for word can still be ruled on, since it isn't in force.
  ruled = edition.map(it => ruling_on(it, rulings) else none)
  spoken_for =
    Set.of(List.filled_by(edition.size, n => if ruled[n] is none { revised[n] } else { none }))
  List.filled_by(edition.size, n => {
    wish = if spoken_for.has(ruled[n]) or not pending.has(ruled[n] else -1) {
      revised[n]
    } else {
      ruled[n]
    }

    if pending.has(wish else -1) { wish } else { none }
  })
}

// Whether identifiers that weren't proposed here keep the rules that a proposal does.
pub fn is_sound(entries: [Entry], edition: [Requirement], ids: [Int?]) -> Bool {
  proved require ids.size == edition.size
  claim result == (is_one_each(ids) and keeps_unchanged(entries, edition, ids))

  given = ids.filter_map(id => id)
  if Set.of(given).size != given.size { return false }
  var kept = Set<Int?>(), others = Set<(Text, Text)>()
  for n, requirement in edition {
    invariant every id: Int? {
      kept.has(id) == any at in 0..n { ids[at] == id and is_unchanged(entries, id, edition[at]) }
    }

    invariant every words: (Text, Text) {
      others.has(words) == any at in 0..n {
        (edition[at].wording, edition[at].section) == words
          and not is_unchanged(entries, ids[at], edition[at])
      }
    }

    if entries.get(ids[n] else -1) is some(entry) and is_in_force_for(entry, requirement) {
      kept.add(ids[n])
    } else {
      others.add((requirement.wording, requirement.section))
    }
  }

  every id, entry in entries {
    entry.is_out_of_force
      or kept.has(id)
      or not others.has((entry.requirement.wording, entry.requirement.section))
  }
}

// What the engineer must have ruled, for an edition to have got these identifiers. One ruling can
// free an identifier for another lookalike, so it takes rounds.
pub fn rulings_behind(entries: [Entry], edition: [Requirement], ids: [Int]) -> Rulings {
  var rulings: Rulings = Map()
  loop {
    known = rulings.size
    for n, proposed in propose(entries, edition, rulings) {
      given = if_in_force(entries, ids[n])
      if given != if_in_force(entries, proposed) {
        _ = rulings.get_or_insert(ruling_key(edition[n], edition, rulings), given)
      }
    }

    if rulings.size == known { return rulings }
  }
}

fn if_in_force(entries: [Entry], id: Int?) -> Int? {
  if entries.get(try id)?.is_in_force() == true { id } else { none }
}

fn pair_unchanged(entries: [Entry], edition: [Requirement], twins: [(Int, Int)]) -> Pairing {
  proved require has_every_twin(entries, edition, twins)
  claim keeps_unchanged(entries, edition, result.ids)

  var pairing = Pairing { ids: List.filled(edition.size, none) }
  in_force = twins.filter(((n, id)) => is_in_force_for(entries[id], edition[n]))
  ranked = surest_first(entries, edition, in_force)
  prove every n, requirement in edition {
    every id in 0..entries.size {
      if is_unchanged(entries, id, requirement) { ranked.has((n, id)) }
    }
  }

  for done, (n, id) in ranked {
    invariant every at, given in pairing.ids {
      given is none or is_unchanged(entries, given, edition[at])
    }

    invariant every i in 0..done {
      pairing.ids[ranked[i].0] is not none or pairing.taken.has(ranked[i].1)
    }

    pairing.offer(n, id)
  }

  pairing
}

fn is_in_force_for(entry: Entry, requirement: Requirement) -> Bool {
  entry.is_in_force() and entry.requirement.is_twin_of(requirement)
}

// Context tells twins apart. Where it can't, an identifier goes first to one that has no retired
// identifier to come back to, and then to the one in its old place.
fn surest_first(entries: [Entry], edition: [Requirement], pairs: [(Int, Int)]) -> List<(Int, Int)> {
  claim is_permutation(result, pairs)

  retired =
    Set.of(entries.filter(it => it.is_out_of_force).map(it => key_with_context(it.requirement)))
  can_come_back = edition.map(it => retired.has(key_with_context(it)))
  in_place = ids_by_place(entries, edition)
  pairs.sorted_by(((n, id)) => {
    (differs, by) = distance(entries[id].requirement, edition[n])
    (differs, by, differs and can_come_back[n], in_place[n] != id)
  })
}

// For each requirement, the identifier of the twin that came in its place in the last edition, if
// its heading has that wording as many times as before.
fn ids_by_place(entries: [Entry], edition: [Requirement]) -> List<Int?> {
  var before = Map<Text, List<Int>>(), now = Map<Text, List<Int>>()
  for id, entry in entries {
    if entry.is_in_force() {
      before.get_or_insert(plain_key(entry.requirement), []).push(id)
    }
  }

  for n, requirement in edition { now.get_or_insert(plain_key(requirement), []).push(n) }
  var found: List<Int?> = List.filled(edition.size, none)
  for key, places in now {
    ids = before.get(key) else continue
    if ids.size != places.size { continue }
    for i, id in ids.sorted_by(id => entries[id].requirement.spans.first()?.from else 0) {
      found[places[i]] = id
    }
  }

  found
}

// The same context is nearest, and then the one that has the most rows in common.
type Distance = (Bool, Int)

fn distance(was: Requirement, now: Requirement) -> Distance {
  if was.context == now.context { return (false, 0) }
  (true, -now.context.count(words => was.context.has(words)))
}

spec fn has_every_twin(entries: [Entry], edition: [Requirement], twins: [(Int, Int)]) -> Bool {
  every n, requirement in edition {
    every id, entry in entries {
      if entry.requirement.wording == requirement.wording { twins.has((n, id)) }
    }
  }
}

// Each position in the edition, with each identifier that has its very words.
fn with_same_wording(entries: [Entry], edition: [Requirement]) -> List<(Int, Int)> {
  claim has_every_twin(entries, edition, result)

  var ids = Map<Text, List<Int>>(), pairs = List<(Int, Int)>()
  for id, entry in entries {
    invariant every done in 0..id {
      ids.get(entries[done].requirement.wording) is some(same) and same.has(done)
    }

    ids.get_or_insert(entry.requirement.wording, []).push(id)
  }

  for n, requirement in edition {
    invariant has_every_twin(entries, edition[..n], pairs)

    same = ids.get(requirement.wording) else continue
    pairs.append(same.map(id => (n, id)))
  }

  pairs
}

fn pair_lookalikes(
  edit pairing: Pairing,
  entries: [Entry],
  edition: [Requirement],
  rulings: Rulings,
) {
  claim extends(old pairing.ids, pairing.ids)

  var leaving = List<(Int, Gist)>()
  for id, entry in entries {
    if entry.is_in_force() and not pairing.taken.has(id) {
      leaving.push((id, gist(entry.requirement)))
    }
  }

  if leaving.is_empty() { return }
  cast = Cast {
    before: Set.of(entries.filter(it => it.is_in_force()).map(it => subject_of(it.requirement))),
    after: Set.of(edition.map(subject_of)),
  }

  // One under the same heading goes first, since many headings can have nearly the same words.
  var candidates = List<(Bool, Int, Distance, Int, Int)>()
  for n, requirement in edition {
    is_settled = pairing.ids[n] is not none or ruling_on(requirement, rulings) is not none
    if is_settled { continue }
    arriving = gist(requirement)
    for (id, other) in leaving {
      if not cast.allows(other.subject, arriving.subject) { continue }
      score = likeness(arriving, other)
      if score < least_likeness { continue }
      was = entries[id].requirement
      candidates.push(
        (was.section != requirement.section, -score, distance(was, requirement), n, id)
      )
    }
  }

  for (_, _, _, n, id) in candidates.sorted() { pairing.offer(n, id) }
}

fn subject_of(requirement: Requirement) -> Text? { actors.subject_of(requirement.wording) }

// A requirement's subject, and the words that say something in all of it and in what it asks for.
data Gist { subject: Text?, whole: Set<Text>, duty: Set<Text> }

fn gist(requirement: Requirement) -> Gist {
  own = lower_words(requirement.own_words)
  duty = own[(own.find_where(word => lexicon.is_modal(word)) else -1) + 1..]

  // A vague phrase is expected to give way to a number, so it doesn't count.
  vague = requirement.queries.flat_map(query => lower_words(query.phrase))
  Gist {
    subject: subject_of(requirement),
    whole: telling(lower_words(requirement.wording), vague),
    duty: telling(duty, vague),
  }
}

fn telling(all: [Text], ignored: [Text]) -> Set<Text> {
  Set.of(all.filter(word => is_telling(word) and not ignored.has(word)))
}

fn lower_words(text: Str) -> List<Text> {
  words.scan(text, Span { from: 0, to: text.size }).map(word => word.lower)
}

fn is_telling(lower: Text) -> Bool {
  not lexicon.is_modal(lower)
    and not lexicon.is_preposition(lower)
    and lower is not "the" | "a" | "an" | "be" | "." | "," | ":" | ";"
}

// The pieces of one sentence share most of their words, so their duties have to be alike too.
fn likeness(a: Gist, b: Gist) -> Int {
  duties = (percent_within(a.duty, b.whole) + percent_within(b.duty, a.whole)) / 2
  if duties < least_likeness { return 0 }
  wholes = (percent_within(a.whole, b.whole) + percent_within(b.whole, a.whole)) / 2
  if wholes < least_likeness { 0 } else { (duties + wholes) / 2 }
}

fn percent_within(part: Set<Text>, other: Set<Text>) -> Int {
  var shared = 0
  for word in part {
    if other.has(word) { shared += 1 }
  }

  100 * shared / max(part.size, 1)
}
