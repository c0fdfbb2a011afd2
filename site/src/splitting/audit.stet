// `forks.divide` only sees the piece that it's dividing. So one split can let a piece off a
// condition for having its own, and the next take that one away. This holds each piece against its
// passage.
import ../reading/limits { limit_at }
import ../reading/words { Word }
import ./forks { Hold }
import ./guarantees

// `places` has the positions of the piece's words in `all`.
pub fn check(all: [Word], places: [Int]) fails Hold {
  require every place in places { 0 <= place < all.size }
  claim if succeeds { guarantees.keeps_meaning(all, places) }

  for at, word in all {
    invariant every done in 0..at { guarantees.keeps_word(all, places, done) }

    if word.role == :plain and not word.is_in_opener and not word.negates() { continue }
    check_word(all, places, at)
  }
}

fn check_word(all: [Word], places: [Int], at: Int) fails Hold {
  require 0 <= at < all.size and every place in places { 0 <= place < all.size }
  claim if succeeds { guarantees.keeps_word(all, places, at) }

  word = all[at]
  if word.is_glue() or not concerns(all, places, at) { return }
  if word.role == :alternative and parts_alternatives(all, places, at) { fail Hold.alternatives }
  if places.has(at) { return }
  if word.role == :binding and not places.any(place => all[place].role == :binding) {
    fail Hold.tangled
  }

  if word.negates() and not (binds_after(all, places, at) or stops_before(all, places, at)) {
    fail Hold.negation
  }

  if word.is_condition() and needs_condition(all, places, at) { fail Hold.condition }
  if word.role == :limit and needs_limit(all, places, at) { fail Hold.timing }
}

fn concerns(all: [Word], places: [Int], at: Int) -> Bool {
  places.any(place => all[at].reaches(all[place]))
}

fn parts_alternatives(all: [Word], places: [Int], at: Int) -> Bool {
  is_last = every later in at + 1..all.size { all[later].is_glue() }
  not (places.has(at) and (at == 0 or places.has(at - 1)) and (is_last or places.has(at + 1)))
}

fn needs_condition(all: [Word], places: [Int], at: Int) -> Bool {
  claim result or guarantees.may_lack_condition(all, places, at)

  if not is_bound(all, places, at) { return true }
  has_its_own = places.any(own => {
    all[own].item == all[at].item and forks.can_replace(all, own, at) and is_bound(all, places, own)
  })

  opens_duty = all[at].is_in_opener or all[at - 1].is_glue()
  is_later = binds_after(all, places, at) and not opens_own_clause(all, places, at)
  not (has_its_own or is_later or (opens_duty and stops_before(all, places, at)))
}

fn opens_own_clause(all: [Word], places: [Int], at: Int) -> Bool {
  claim result or not guarantees.opens_its_clause(all, places, at)

  if not all[at].is_in_opener and all[at - 1].role is not :conjunction | :marker { return false }
  places.any(place => {
    place > at and all[place].role == :binding and every i in at..place { not all[i].is_link() }
  })
}

fn needs_limit(all: [Word], places: [Int], at: Int) -> Bool {
  require 0 <= at < all.size and every place in places { 0 <= place < all.size }
  claim result or guarantees.may_lack_limit(all, places, at)

  if not limits.is_timing(all, at) { return false }
  (word, limit) = (all[at], limit_at(all, at))
  if not is_bound(all, places, at) { return not places.any(own => limit_at(all, own) == limit) }
  if limit != :deadline or word.part != :main or word.is_in_opener { return false }
  if limits.follows_link(all, at) { return false }
  for i, other in all {
    if other.item != word.item or other.is_glue() { continue }
    if i >= at {
      is_linked = any between in at..i { all[between].is_link() }
      if is_linked or other.role == :binding { return false }
    } else if other.role is :binding | :limit | :condition and not other.is_set_off() {
      if is_bound(all, places, i) { return false }
    }
  }

  true
}

fn is_bound(all: [Word], places: [Int], at: Int) -> Bool {
  claim result == guarantees.follows_binding(all, places, at)

  any before in 0..at {
    all[before].role == :binding and concerns(all, places, before)
  }
}

fn binds_after(all: [Word], places: [Int], at: Int) -> Bool {
  claim if result { guarantees.starts_afresh(all, places, at) }

  places.any(
    place => place > at and all[place].role == :binding and all[place].item == all[at].item
  )
}

fn stops_before(all: [Word], places: [Int], at: Int) -> Bool {
  claim if result { guarantees.is_cut_before(all, places, at) }

  last = places.filter(place => place < at).max() else return false
  all[last].item == all[at].item and (all[last + 1].is_glue() or limits.starts_limit(all, last + 1))
}
