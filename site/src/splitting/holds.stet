// A fork can keep every word and still change the sense, as when "one of the following" is repeated
// for each item. These are the wordings that are known to do that.
import ../reading/cues
import ../reading/lexicon
import ../reading/limits
import ../reading/words { Word, has_phrase_at, has_role, lower_at }
import ./descriptions
import ./exclusions
import ./forks { Fork, Hold }
import ./openers
import ./pieces { Piece }
import ./verbs

// A fork often fails several checks, and the engineer is only shown the reason of the first. So
// their order matters, here and in each function that this calls, though it never changes whether a
// fork is refused.
pub fn check(piece: Piece, fork: Fork) fails Hold {
  main = main_clause(piece, fork)
  if offers_choice(main) or tail_offers_choice(piece.words[fork.tail..]) { fail Hold.alternatives }
  check_cuts(piece, fork)
  if fork.kind != :clauses and allows_no_others(main) { fail Hold.negation }
  if exclusions.may_be_cut(piece, fork) { fail Hold.negation }
  match fork.kind {
    :list => check_list(piece, fork, main)
    :clauses => check_clauses(piece, fork)
    :verbs | :objects | :subjects => check_series(piece, fork, main)
  }
}

// The words that govern every branch, without the phrases that are simply carried into each piece.
fn main_clause(piece: Piece, fork: Fork) -> List<Word> {
  // The start of the first object can govern them all, as in "use only CAN and SPI".
  end = if fork.kind == :objects { fork.branches[0].to } else { fork.head }
  clause = without_conditions(piece.words[main_clause_start(piece, fork)..end])

  // A lead-in's aside can be what introduces its list, as in "shall, by one of these means,
  // report".
  if fork.kind == :list { clause } else { without_asides(clause) }
}

// Refuses a cut that may fall inside a condition, a clause or a phrase.
fn check_cuts(piece: Piece, fork: Fork) fails Hold {
  if may_cut_condition(piece.words, fork) { fail Hold.condition }
  if fork.kind is not :verbs | :objects { return }
  if fork.kind == :verbs and verbs.may_cut_condition(piece, fork) { fail Hold.condition }
  if cuts_unbound_clause(piece, fork) { fail Hold.subject }
  if fork.kind == :verbs and verbs.may_cut_timing(piece, fork) { fail Hold.timing }

  // In "measure and report the load, with an error of no more than 2 kg", the description would go
  // to both verbs, and its amount to just the last.
  tail = piece.words[fork.tail..]
  shared = tail[..words.find_role(tail, :condition) else tail.size]
  if descriptions.has_amount(shared) { fail Hold.phrase }
}

// Refuses a list whose items aren't each a duty.
fn check_list(piece: Piece, fork: Fork, main: [Word]) fails Hold {
  all = piece.words
  is_choice = fork.branches.any(item => links_to_next(piece.at(item)))
    or has_choice_after_items(all, fork)
    or asks_for_some(main)
  if is_choice { fail Hold.alternatives }
  if lists_conditions(all[..fork.head], all[fork.head..fork.tail]) { fail Hold.condition }
  if has_role(all[fork.tail..], :marker) { fail Hold.tangled }
}

// Refuses to part a clause from a phrase that may open it.
fn check_clauses(piece: Piece, fork: Fork) fails Hold {
  if has_unshared_opening(piece.at(fork.branches[0])) or openers.may_cut_subject(piece, fork) {
    fail Hold.condition
  }
}

// "Shall not A and B" may forbid only the two together.
fn check_series(piece: Piece, fork: Fork, main: [Word]) fails Hold {
  if main.any(word => word.negates()) or opens_with_never(piece.words[..fork.head]) {
    fail Hold.negation
  }
}

// In "shall log the fault and the host will stop and wait", "the host" is no object, and "wait" is
// no duty of the first subject. Such a clause can still end the last duty.
fn cuts_unbound_clause(piece: Piece, fork: Fork) -> Bool {
  // `forks.divide` has a better reason for these.
  if piece.words.any(word => word.part == :unclear) { return false }
  last = fork.branches[fork.branches.size - 1]
  end = if fork.kind == :verbs { last.from } else { last.to }
  var follows_link = false, is_inner = false
  for at in piece.exposed(piece.binding() else 0, end) {
    word = piece.words[at]
    if word.is_attached() { continue }
    if word.role == :separator { (follows_link, is_inner) = (false, false) }
    if word.is_link() { follows_link = true }
    if word.role == :condition or word.lower is "that" | "which" | "who" | "whose" | "as" {
      is_inner = true
    }

    is_verb = lexicon.is_auxiliary(word.lower) and not word.is_capitalized
    if is_verb and follows_link and not is_inner { return true }
  }

  false
}

// "Only A and B" allows both, while "only A" forbids B.
fn allows_no_others(clause: [Word]) -> Bool {
  any at, word in clause {
    word.lower is "only" | "solely" | "exclusively"
      or has_phrase_at(clause, at, "be limited to")
      or has_phrase_at(clause, at, "be restricted to")
  }
}

// "At no time" and "under no circumstances" negate the duties, and don't say when they apply.
fn opens_with_never(head: [Word]) -> Bool {
  lower_at(head, 1) == "no"
    and lower_at(head, 2) is "time" | "point" | "circumstances" | "case" | "event" | "account"
}

// In "halt on any load within 2 kg", the limit that's reserved may be part of the condition. It
// isn't if the condition's first comma comes just before it, as in "halt, when hot, within 2 m".
fn may_cut_condition(all: [Word], fork: Fork) -> Bool {
  if fork.reserved.size() == 0 { return false }
  condition = words.find_role(all[fork.tail..fork.reserved.from], :condition) else return false
  from = fork.tail + condition
  all[from..].find_where(word => word.lower == ",") != fork.reserved.from - from
}

// An "or" or a "not" in an opening condition is simply carried into each piece.
fn main_clause_start(piece: Piece, fork: Fork) -> Int {
  binding = words.find_role(piece.words, :binding) else return 0
  if fork.kind != :list or binding < fork.head {
    return min(piece.subject_start(0, binding), fork.head)
  }

  if piece.words[0].role != :condition { return 0 }
  piece.words[..fork.head].find_last_where(word => word.lower == ",") else fork.head
}

// An "or" or a "not" in a condition between commas is carried into each piece too, as in "shall, if
// not idle, halt".
fn without_conditions(clause: [Word]) -> List<Word> {
  var kept = List<Word>(), at = 0
  while at < clause.size {
    opens_aside = clause[at].role == :condition and lower_at(clause, at - 1) == ","
    if opens_aside {
      at += (clause[at..].find_where(word => word.lower == ",") else 0)
    }

    kept.push(clause[at])
    at += 1
  }

  kept
}

// An "or" or a "not" in any other aside or opener is carried too, unless it's about the duties, as
// in "shall, at no time, halt".
fn without_asides(clause: [Word]) -> List<Word> {
  var kept = List<Word>()
  for at, word in clause {
    is_first = lower_at(clause, at - 1) == "," or clause.get(at - 1)?.is_set_off() == false
    is_about_duties = match word.lower {
      "never" | "option" | "alternative" | "alternatively" | "otherwise" | "choice" => true
      "no" => lower_at(clause, at - 1) != "with"
      "not" | "or" => is_first
      else => false
    }

    if not word.is_set_off() or is_about_duties { kept.push(word) }
  }

  kept
}

// Whatever comes before the first clause's subject may be a condition on the later clauses too.
fn has_unshared_opening(clause: [Word]) -> Bool {
  subject = clause[..words.find_role(clause, :binding) else 0]
  lexicon.is_preposition(lower_at(subject, 0)) or subject.any(word => word.lower == ",")
}

fn offers_choice(clause: [Word]) -> Bool {
  is_negated = clause.any(word => word.negates())
  for at, word in clause {
    is_before_of = lower_at(clause, at + 1) == "of"
    is_choice = match word.lower {
      "option" | "options" | "alternative" | "alternatives" | "choice" | "choose" => true
      "one" => is_before_of or has_role(clause[..at], :binding)
      "any" => is_before_of and not is_negated
      "two" | "three" | "some" | "subset" => is_before_of
      else => word.role == :alternative or (word.is_number() and is_before_of)
    }

    if is_choice { return true }
  }

  false
}

// "…, or it shall halt" and "…, whichever is sooner" make a choice of all that came before.
fn tail_offers_choice(tail: [Word]) -> Bool {
  for at, word in tail {
    if word.role != :alternative and word.lower != "whichever" { continue }
    starts_clause =
      are_marks(tail[..at]) or tail[at - 1].role == :separator or has_role(tail[at..], :binding)
    if word.lower == "whichever" or starts_clause { return true }
  }

  false
}

// An item can end in "; or, failing that," as well as in a bare "or".
fn links_to_next(item: [Word]) -> Bool {
  for at, word in item {
    is_set_off =
      lower_at(item, at - 1) == ";" or lower_at(item, at + 1) is "," | "(" | ")" | "-" | "failing"
    if word.role != :alternative or word.depth != item[0].depth { continue }
    if is_set_off or are_marks(item[..at]) or are_marks(item[at + 1..]) { return true }
  }

  false
}

// With no blank line before it, "Either is acceptable" is read as part of the item above. Straight
// after a bullet, those words only open an item.
fn has_choice_after_items(all: [Word], fork: Fork) -> Bool {
  [first, .., last] = fork.branches else return false
  for at in first.to..all.size {
    follows_bullet = all[at - 1].role == :marker and all[at - 1].span.size() > 0
    if follows_bullet or not (all[at].is_capitalized and cues.opens_with_choice(all[at..])) {
      continue
    }

    // If more items follow, it may just be about an inner list, or about its own item's "or".
    is_inner = all[at].depth > all[last.from].depth
      or all[..at].any(word => word.item == all[at].item and word.role == :alternative)
    if at >= last.from or not is_inner { return true }
  }

  false
}

fn are_marks(all: [Word]) -> Bool { all.all(word => word.is_mark() or word.is_glue()) }

// "At least two buses:" and "any bus from:" ask for just some of the items.
fn asks_for_some(lead_in: [Word]) -> Bool {
  any at, word in lead_in {
    is_few = lower_at(lead_in, at + 1) is "two" | "three" | "2" | "3"
    (word.lower is "least" | "most"
        and is_few
        and not limits.is_time_unit(lower_at(lead_in, at + 2)))
      or (word.lower == "any" and lower_at(lead_in, at + 2) == "from")
  }
}

// In "shall halt when:", the items are parts of one condition, and no duty follows from just one.
fn lists_conditions(lead_in: [Word], items: [Word]) -> Bool {
  if has_role(items, :binding) { return false }
  binding = lead_in.find_last_where(word => word.role == :binding) else return true
  pointer =
    lead_in.find_last_where(word => word.lower is "following" | "these" | "below") else lead_in.size
  condition = lead_in[..pointer].find_last_where(word => word.role == :condition) else return false
  is_closed = pointer > binding > condition
    or (lower_at(lead_in, condition - 1) == ","
      and lead_in[condition..pointer].any(word => word.lower == ","))
  not is_closed and not starts_with_verb(items, lead_in[binding + 1..max(condition, binding + 1)])
}

// "Shall: during boot: test the memory" has a condition, but its items are still duties.
fn starts_with_verb(items: [Word], before_condition: [Word]) -> Bool {
  before_condition.all(word => word.is_glue())
    and lexicon.is_verb(items.first_where(word => not word.is_glue())?.lower else "")
}
