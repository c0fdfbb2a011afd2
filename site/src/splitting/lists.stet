// Proposes to repeat a lead-in for each item of its list.
import ../reading/lexicon
import ../reading/words { Word, has_role, lower_at }
import ./forks { Fork }
import ./pieces { Doubt, Piece, Proposal }

pub fn propose(piece: Piece) -> Proposal? {
  all = piece.words
  first = try piece.first_bullet()
  var bullets = List<Int>(), tail = first
  while tail < all.size and all[tail].depth >= all[first].depth {
    if all[tail].role == :marker and all[tail].depth == all[first].depth { bullets.push(tail) }
    tail += 1
  }

  branches =
    List.filled_by(bullets.size, n => pieces.trim(all, bullets[n], bullets.get(n + 1) else tail))
  head = if has_needless_colon(all[..first]) { first - 1 } else { first }
  fork = Fork { kind: :list, head, branches: branches.filter(item => item.size() > 0), tail }
  last = bullets[bullets.size - 1]
  if last > first and may_end_alternatives(all[first..last], all[last..tail]) {
    return Proposal { fork, doubt: :choice }
  }

  Proposal { fork, doubt: doubt_about(all[..first], all[last - 1]) }
}

// The items "CAN," and "SPI or USB" may be three alternatives.
fn may_end_alternatives(earlier: [Word], last: [Word]) -> Bool {
  earlier.last_where(word => not word.is_mark())?.lower == ","
    and last.any(word => word.role == :alternative and word.lower is "or" | "and/or")
}

// "Shall: log" reads better with no colon, but "shall log the following: the time" needs it.
fn has_needless_colon(lead_in: [Word]) -> Bool {
  [.., before, last, colon] = lead_in else return false
  colon.lower == ":"
    and (last.role is :binding | :negation
      or before.role is :binding | :negation
      or lexicon.is_preposition(last.lower)
      or last.lower == "that")
}

fn doubt_about(lead_in: [Word], before_last_bullet: Word) -> Doubt? {
  binding = lead_in.find_last_where(word => word.role == :binding) else return none
  predicate = lead_in[binding..]
  if predicate.any(word => word.lower is "order" | "sequence" | "turn") { return :order }
  if predicate.any(word => lexicon.is_collective(word.lower)) { return :together }

  // "Shall not: A; and B" may only forbid doing both, and so may "shall not do all of these".
  is_of_all = any at in 0..predicate.size { words.has_phrase_at(predicate, at, "all of") }
  if predicate.any(word => word.negates()) and (before_last_bullet.lower == "and" or is_of_all) {
    return :together
  }

  none
}
