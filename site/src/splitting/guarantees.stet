// What's proved of the pieces that a passage ends up as, after any number of splits and however the
// switches are set. `all` is the passage's words, and a piece's `places` are positions in it.
import ../reading/conditions
import ../reading/limits { limit_at }
import ../reading/words { Word }
import ./pieces { Piece }
import ./promises

// Marking a passage's parts changes nothing else about its words.
pub spec fn are_same_words(before: [Word], after: [Word]) -> Bool {
  after.size == before.size and every at, word in after {
    word == Word { ..before[at], part: word.part, is_in_opener: word.is_in_opener }
  }
}

// It has nothing but the passage's words, each at most once, and in the customer's order.
pub spec fn is_taken_from(all: [Word], piece: Piece) -> Bool {
  piece.places.size == piece.words.size
    and (every n, at in piece.places { 0 <= at < all.size and all[at] == piece.words[n] })
    and every n, at in piece.places {
      every earlier in 0..n { piece.places[earlier] < at }
    }
}

// Every word that's under a binding word is in some piece, apart from bullets, punctuation, "and"
// and "but".
pub spec fn leaves_nothing_out(all: [Word], pieces: [Piece]) -> Bool {
  every at in 0..all.size {
    if is_asked_for(all, at) { has_place(pieces, at) }
  }
}

pub spec fn has_place(pieces: [Piece], at: Int) -> Bool {
  any piece in pieces { piece.places.has(at) }
}

pub spec fn is_asked_for(all: [Word], at: Int) -> Bool {
  word = all.get(at) else return false
  not word.is_glue() and all.any(other => other.role == :binding and other.reaches(word))
}

pub spec fn keeps_meaning(all: [Word], places: [Int]) -> Bool {
  every at in 0..all.size { keeps_word(all, places, at) }
}

// What a piece has to do about one word of its own sentence, its lead-ins or its list item.
pub spec fn keeps_word(all: [Word], places: [Int], at: Int) -> Bool {
  word = all.get(at) else return true
  if word.is_glue() or not is_over(all, places, at) { return true }
  if word.role == :alternative and not has_alternatives(all, places, at) { return false }
  if word.is_condition() and places.has(at) and not has_modifier(all, places, at) { return false }
  places.has(at)
    or ((if word.role == :binding { has_binding(all, places) })
      and (if word.negates() {
        has_binding_after(all, places, at) or is_cut_before(all, places, at)
      })
      and (if word.is_condition() { may_lack_condition(all, places, at) })
      and (if word.role == :limit { may_lack_limit(all, places, at) }))
}

pub spec fn is_over(all: [Word], places: [Int], at: Int) -> Bool {
  0 <= at < all.size
    and any place in places { 0 <= place < all.size and all[at].reaches(all[place]) }
}

// It has the "or", and the words on either side of it.
spec fn has_alternatives(all: [Word], places: [Int], at: Int) -> Bool {
  is_last = every later in at + 1..all.size { all.get(later)?.is_glue() == true }
  places.has(at) and (at == 0 or places.has(at - 1)) and (is_last or places.has(at + 1))
}

// It never has "when idle" without the "never" or the "than" that comes just before it.
spec fn has_modifier(all: [Word], places: [Int], at: Int) -> Bool {
  if conditions.is_modified(all, at) { places.has(at - 1) }
}

spec fn has_binding(all: [Word], places: [Int]) -> Bool {
  any place in places { all.get(place)?.role == :binding }
}

// A condition before the first "shall" is in every piece. A piece goes without another only if it
// has one in its place, has a "shall" after it, or ends before the duty that the condition opens,
// or before the clause whose subject it follows.
pub spec fn may_lack_condition(all: [Word], places: [Int], at: Int) -> Bool {
  has_its_own = any own in places {
    share_item(all, own, at)
      and promises.takes_place_of(all, own, at)
      and follows_binding(all, places, own)
  }

  opens_duty = all.get(at)?.is_in_opener == true
    or all.get(at - 1)?.is_glue() == true
    or is_in_later_subject(all, places, at)
  is_later = has_binding_after(all, places, at) and not opens_its_clause(all, places, at)
  follows_binding(all, places, at)
    and (has_its_own or is_later or (opens_duty and is_cut_before(all, places, at)))
}

// "And the current during start-up shall": it's between a link and a binding word that the piece
// lacks, with no other binding word before it and no other link after it.
pub spec fn is_in_later_subject(all: [Word], places: [Int], at: Int) -> Bool {
  follows_link = any link in 0..at {
    all.get(link)?.is_link() == true and every i in link..at { all.get(i)?.role != :binding }
  }

  all.get(at)?.is_attached() == false and follows_link and any binding in at..all.size {
    all.get(binding)?.role == :binding
      and not places.has(binding)
      and every i in at..binding { all.get(i)?.is_link() == false }
  }
}

// A deadline or a period before the first "shall" is in every piece that has no other of its kind,
// and a deadline that closes a plain series of duties is in them all.
pub spec fn may_lack_limit(all: [Word], places: [Int], at: Int) -> Bool {
  if not limits.is_timing(all, at) { return true }
  if follows_binding(all, places, at) { return not closes_series(all, places, at) }
  any own in places { limit_at(all, own) == limit_at(all, at) }
}

// It ends the last duty, and no other "shall", limit or condition comes between the "shall" and it,
// other than in a phrase between commas that comes before a duty.
pub spec fn closes_series(all: [Word], places: [Int], at: Int) -> Bool {
  word = all.get(at) else return false
  is_own_phrase = word.part != :main or word.is_in_opener or words.follows_link(all, at)
  limit_at(all, at) == :deadline and not is_own_phrase and every i, other in all {
    if other.item == word.item and not other.is_glue() {
      is_rival = other.role is :binding | :limit | :condition and not other.is_set_off()
      if i < at {
        not (is_rival and follows_binding(all, places, i))
      } else {
        other.role != :binding and every between in at..i { all.get(between)?.is_link() == false }
      }
    }
  }
}

// "And, if hot, shall open"
pub spec fn opens_its_clause(all: [Word], places: [Int], at: Int) -> Bool {
  is_up_front =
    all.get(at)?.is_in_opener == true or all.get(at - 1)?.role is some(:conjunction | :marker)
  is_up_front and any place in places {
    place > at
      and all.get(place)?.role == :binding
      and every i in at..place { all.get(i)?.is_link() == false }
  }
}

pub spec fn follows_binding(all: [Word], places: [Int], at: Int) -> Bool {
  any before in 0..at {
    all.get(before)?.role == :binding and is_over(all, places, before)
  }
}

// It has a binding word after a position. One in a list's item doesn't free it from the lead-in.
pub spec fn has_binding_after(all: [Word], places: [Int], at: Int) -> Bool {
  any place in places {
    place > at and all.get(place)?.role == :binding and share_item(all, place, at)
  }
}

// The last word that it has before a position is followed by an "and" or a comma that it lacks, or
// by a limit that was left with another piece. So it's an earlier duty, as in "shall log and not
// halt".
pub spec fn is_cut_before(all: [Word], places: [Int], at: Int) -> Bool {
  any last in places {
    last < at
      and share_item(all, last, at)
      and (all.get(last + 1)?.is_glue() == true or limits.starts_limit(all, last + 1))
      and every place in places { place <= last or place >= at }
  }
}

// Whether two words are in the same item of a list, or both outside any.
spec fn share_item(all: [Word], a: Int, b: Int) -> Bool { all.get(a)?.item == all.get(b)?.item }

// A passage that isn't split has lost nothing.
pub proof fn whole_keeps_meaning(all: [Word], piece: Piece) {
  require every at, word in all { word.is_glue() or piece.places.has(at) }
  require every at: Int { piece.places.has(at) == (0 <= at < piece.places.size) }
  claim keeps_meaning(all, piece.places)
}

// That's why a piece with no binding word can be dropped.
pub proof fn asks_for_nothing(all: [Word], piece: Piece) {
  require is_taken_from(all, piece) and keeps_meaning(all, piece.places)
  require every word in piece.words { word.role != :binding }
  claim every at in piece.places { not is_asked_for(all, at) }
}
