// What's proved of the pieces that a passage ends up as, after any number of splits and however the
// switches are set. `all` is the passage's words, and a piece's `places` are positions in it.
import ../reading/words { Word }
import ./pieces { Piece }

// Marking a passage's parts changes nothing else about its words.
pub spec fn are_same_words(before: [Word], after: [Word]) -> Bool {
  after.size == before.size and every at, word in after {
    word == Word { ..before[at], part: word.part, is_in_opener: word.is_in_opener }
  }
}

// It has nothing but the passage's words, each at most once, and in the customer's order.
pub spec fn is_taken_from(all: [Word], piece: Piece) -> Bool {
  piece.places.size == piece.words.size
    and (every n, at in piece.places { 0 <= at < all.size and all[at] == piece.words[n] })
    and every n, at in piece.places {
      every earlier in 0..n { piece.places[earlier] < at }
    }
}
