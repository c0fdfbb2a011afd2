// `forks.divide` only sees the piece that it's dividing. So one split can let a piece off a
// condition for having its own, and the next take that one away. This holds each piece against its
// passage.
import ../reading/conditions
import ../reading/limits { limit_at }
import ../reading/words { Word }
import ./forks { Hold }
import ./guarantees

// The positions of the words that a piece may have to keep. A long list has a piece for each item,
// so these are only looked for once.
pub fn find_landmarks(all: [Word]) -> List<Int> {
  claim are_landmarks(all, result)

  var found = List<Int>()
  for at, word in all {
    if is_landmark(word) { found.push(at) }
  }

  found
}

pub spec fn are_landmarks(all: [Word], landmarks: [Int]) -> Bool {
  (every at in landmarks { 0 <= at < all.size and is_landmark(all[at]) })
    and every at, word in all {
      if is_landmark(word) { landmarks.has(at) }
    }
}

fn is_landmark(word: Word) -> Bool {
  not word.is_glue() and (word.role != :plain or word.is_in_opener or word.negates())
}

// `places` has the positions of the piece's words in `all`.
pub fn check(all: [Word], landmarks: [Int], places: [Int]) fails Hold {
  proved require are_landmarks(all, landmarks)
  require every place in places { 0 <= place < all.size }
  claim if succeeds { guarantees.keeps_meaning(all, places) }

  around = landmarks_around(all, landmarks, places)
  first_binding = around.filter(at => all[at].role == :binding).min() else all.size
  for done, at in around {
    invariant every earlier in 0..done { guarantees.keeps_word(all, places, around[earlier]) }

    check_word(all, places, at, first_binding)
  }
}

// Those that are outside any list, or in the piece's own item or a lead-in to it.
fn landmarks_around(all: [Word], landmarks: [Int], places: [Int]) -> List<Int> {
  require every place in places { 0 <= place < all.size }
  require every at in landmarks { 0 <= at < all.size }
  claim every at: Int {
    result.has(at) == (landmarks.has(at) and guarantees.is_over(all, places, at))
  }

  var one_of_each_item = List<Int>()
  for done, place in places {
    invariant every kept in one_of_each_item { places.has(kept) }
    invariant every earlier in 0..done {
      one_of_each_item.any(kept => all[kept].item == all[places[earlier]].item)
    }

    if not one_of_each_item.any(kept => all[kept].item == all[place].item) {
      one_of_each_item.push(place)
    }
  }

  landmarks.filter(at => one_of_each_item.any(place => all[at].reaches(all[place])))
}

spec fn is_first_binding(all: [Word], places: [Int], first: Int) -> Bool {
  every at in 0..all.size { guarantees.follows_binding(all, places, at) == (at > first) }
}

fn check_word(all: [Word], places: [Int], at: Int, first_binding: Int) fails Hold {
  proved require is_first_binding(all, places, first_binding)
  require 0 <= at < all.size and every place in places { 0 <= place < all.size }
  claim if succeeds { guarantees.keeps_word(all, places, at) }

  word = all[at]
  if word.role == :alternative and parts_alternatives(all, places, at) { fail Hold.alternatives }
  if places.has(at) {
    is_modified = word.is_condition() and conditions.is_modified(all, at)
    if is_modified and not places.has(at - 1) { fail Hold.condition }
    return
  }

  if word.role == :binding and not places.any(place => all[place].role == :binding) {
    fail Hold.tangled
  }

  if word.negates() and not (binds_after(all, places, at) or stops_before(all, places, at)) {
    fail Hold.negation
  }

  if word.is_condition() and needs_condition(all, places, at, first_binding) { fail Hold.condition }
  if word.role == :limit and needs_limit(all, places, at, first_binding) { fail Hold.timing }
}

fn parts_alternatives(all: [Word], places: [Int], at: Int) -> Bool {
  is_last = every later in at + 1..all.size { all[later].is_glue() }
  not (places.has(at) and (at == 0 or places.has(at - 1)) and (is_last or places.has(at + 1)))
}

fn needs_condition(all: [Word], places: [Int], at: Int, first_binding: Int) -> Bool {
  proved require is_first_binding(all, places, first_binding)
  require 0 <= at < all.size and every place in places { 0 <= place < all.size }
  claim result or guarantees.may_lack_condition(all, places, at)

  if at <= first_binding { return true }
  has_its_own = places.any(own => {
    all[own].item == all[at].item and forks.can_replace(all, own, at) and own > first_binding
  })

  opens_duty =
    all[at].is_in_opener or all[at - 1].is_glue() or follows_later_subject(all, places, at)
  is_later = binds_after(all, places, at) and not opens_own_clause(all, places, at)
  not (has_its_own or is_later or (opens_duty and stops_before(all, places, at)))
}

fn follows_later_subject(all: [Word], places: [Int], at: Int) -> Bool {
  require 0 <= at < all.size
  claim if result { guarantees.is_in_later_subject(all, places, at) }

  link = all[..at].find_last_where(bounds_subject) else return false
  binding = at + (all[at..].find_where(bounds_subject) else return false)
  all[link].is_link()
    and all[binding].role == :binding
    and not (places.has(binding) or all[at].is_attached())
}

fn bounds_subject(word: Word) -> Bool { word.is_link() or word.role == :binding }

fn opens_own_clause(all: [Word], places: [Int], at: Int) -> Bool {
  claim result or not guarantees.opens_its_clause(all, places, at)

  if not all[at].is_in_opener and all[at - 1].role is not :conjunction | :marker { return false }
  places.any(place => {
    place > at and all[place].role == :binding and every i in at..place { not all[i].is_link() }
  })
}

fn needs_limit(all: [Word], places: [Int], at: Int, first_binding: Int) -> Bool {
  proved require is_first_binding(all, places, first_binding)
  require 0 <= at < all.size and every place in places { 0 <= place < all.size }
  claim result or guarantees.may_lack_limit(all, places, at)

  if not limits.is_timing(all, at) { return false }
  (word, limit) = (all[at], limit_at(all, at))
  if at <= first_binding { return not places.any(own => limit_at(all, own) == limit) }
  if limit != :deadline or word.part != :main or word.is_in_opener { return false }
  if words.follows_link(all, at) { return false }
  for i, other in all {
    if other.item != word.item or other.is_glue() { continue }
    if i >= at {
      is_linked = any between in at..i { all[between].is_link() }
      if is_linked or other.role == :binding { return false }
    } else if other.role is :binding | :limit | :condition and not other.is_set_off() {
      if i > first_binding { return false }
    }
  }

  true
}

fn binds_after(all: [Word], places: [Int], at: Int) -> Bool {
  claim if result { guarantees.has_binding_after(all, places, at) }

  places.any(
    place => place > at and all[place].role == :binding and all[place].item == all[at].item
  )
}

fn stops_before(all: [Word], places: [Int], at: Int) -> Bool {
  claim if result { guarantees.is_cut_before(all, places, at) }

  last = places.filter(place => place < at).max() else return false
  all[last].item == all[at].item and (all[last + 1].is_glue() or limits.starts_limit(all, last + 1))
}
