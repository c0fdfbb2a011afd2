// A sentence on its way to being single obligations, and the landmarks that proposals go by.
import ../reading/abbreviations
import ../reading/lexicon
import ../reading/span { Span }
import ../reading/words { Word, lower_at }
import ./forks { Fork, Hold }
import ./guarantees { is_taken_from }

// The words at the positions in `own` are this piece's alone. It inherited the rest.
pub data Piece {
  words: List<Word>,
  own: Span,
  // Where each word is in the passage. A piece that's only made to be searched has none.
  places: List<Int> = [],
}

// Why a fork that's safe may still be the wrong reading.
pub type Doubt =
  | ambiguous
  | together
  | order
  | pronoun
  | reach
  | amount
  | subject
  | contents
  | closing
  | choice

pub data Proposal { fork: Fork, doubt: Doubt? = none }

pub fn whole(passage: [Word]) -> Piece {
  claim is_taken_from(passage, result)
  claim every at, word in passage { word.is_glue() or result.places.has(at) }
  claim every at: Int { result.places.has(at) == (0 <= at < result.places.size) }

  own = Span { from: 0, to: trim(passage, 0, passage.size).to }
  Piece { words: passage[..own.to], own, places: List.filled_by(own.to, at => at) }
}

// `passage` is what the piece was taken from.
pub fn Piece.divide(self, passage: [Word], fork: Fork) -> List<Piece> {
  proved require is_taken_from(passage, self)
  claim if succeeds {
    every piece in result { is_taken_from(passage, piece) }
  }

  claim if succeeds {
    every at in @places {
      passage[at].is_glue() or result.any(piece => piece.places.has(at))
    }
  }

  claim if succeeds {
    every piece in result {
      every word in piece.words { @words.has(word) }
    }
  }

  claim if succeeds {
    every piece in result { piece.own.from <= piece.own.to }
  }

  kept = forks.divide(@words, fork)

  // The comma of "shall halt, and…" is no object.
  if fork.branches.any(branch => @at(branch).all(word => word.is_glue())) { fail Hold.tangled }
  List.filled_by(kept.size, n => Piece {
    words: kept[n].map(at => @words[at]),
    own: @own_in(fork, fork.branches[n]),
    places: kept[n].map(at => @places[at]),
  })
}

// What a branch would become, to search before the fork has been checked.
pub fn Piece.part(self, fork: Fork, branch: Span) -> Piece {
  Piece {
    words: @words[..fork.head].list() + @at(branch) + @words[fork.tail..],
    own: @own_in(fork, branch),
  }
}

fn Piece.own_in(self, fork: Fork, branch: Span) -> Span {
  // A branch may lie wholly among the words that were inherited.
  inherited = min(max(@own.from - branch.from, 0), branch.size())
  Span { from: fork.head + inherited, to: fork.head + branch.size() }
}

// What's left of a stretch without the glue at its ends.
pub fn trim(all: [Word], from: Int, to: Int) -> Span {
  var span = Span { from, to }
  while span.size() > 0 and all[span.to - 1].is_glue() { span.to -= 1 }
  while span.size() > 0 and all[span.from].is_glue() { span.from += 1 }
  span
}

pub fn Piece.first_bullet(self) -> Int? {
  @words.find_where(word => word.role == :marker and word.depth > 0)
}

// The positions in a stretch, without those in brackets, in quotes, in an aside, in an opener or in
// a list that's still whole.
pub fn Piece.exposed(self, from: Int, to: Int) -> List<Int> {
  var found = List<Int>(), brackets = 0, is_in_straight_quotes = false
  for at in 0..min(to, @first_bullet() else to) {
    is_hidden =
      brackets > 0 or is_in_straight_quotes or @words[at].is_in_quotation or @words[at].is_set_off()
    if at >= from and not is_hidden { found.push(at) }
    match lower_at(@words, at) {
      "(" | "[" | "“" => brackets += 1
      ")" | "]" | "”" => brackets = max(brackets - 1, 0)
      "\"" => is_in_straight_quotes = not is_in_straight_quotes
      else => {}
    }
  }

  found
}

pub fn Piece.exposed_words(self, from: Int, to: Int) -> List<Word> {
  @exposed(from, to).map(at => @words[at])
}

// Each run of glue in a stretch, such as ", and". Only the piece's own words can be cut.
pub fn Piece.joints(self, from: Int, to: Int) -> List<Span> {
  var found = List<Span>()
  for at in @exposed(max(from, @own.from), min(to, @own.to)) {
    if not @words[at].is_glue() { continue }
    if edit found.last() is some(last) and last.to == at {
      last.to += 1
    } else {
      found.push(Span { from: at, to: at + 1 })
    }
  }

  found.filter(joint => not @has(joint, ":"))
}

// Whether a joint is more than a comma.
pub fn Piece.is_link(self, joint: Span) -> Bool { @at(joint).any(word => word.lower != ",") }

// In "and, if idle, halt", the branch needs both of its commas.
pub fn Piece.without_opening_comma(self, joint: Span) -> Span {
  has_comma = joint.size() > 1 and @words[joint.to - 1].lower == ","
  if has_comma { Span { ..joint, to: joint.to - 1 } } else { joint }
}

// A branch such as ", if idle, halt" needs no comma of its own after "shall, by default,".
pub fn Piece.without_doubled_commas(self, fork: Fork) -> Fork {
  if @words.get(fork.head - 1)?.role != :separator { return fork }
  branches = fork.branches.map(branch => {
    if lower_at(@words, branch.from) == "," {
      Span { ..branch, from: branch.from + 1 }
    } else {
      branch
    }
  })

  Fork { ..fork, branches }
}

// Where the piece's own words end, or else the sentence that's at a position, if another follows.
pub fn Piece.sentence_end(self, from: Int) -> Int {
  @exposed(from + 1, @own.to - 1).first_where(at => {
    @words[at].lower == "."
      and @words[at + 1].is_capitalized
      and @words[at].role == :separator
      and not abbreviations.may_be_inside_sentence(@words, at)
  }) else @own.to
}

pub fn Piece.at(self, span: Span) -> [Word] { @words[span.from..span.to] }

pub fn Piece.has(self, span: Span, lower: Str) -> Bool {
  @at(span).any(word => word.lower == lower)
}

// The binding word that the piece's own words answer to.
pub fn Piece.binding(self) -> Int? {
  @exposed(0, @own.to).last_where(at => @words[at].role == :binding)
}

// Where a clause's subject starts, after any opening such as "When the link fails,".
pub fn Piece.subject_start(self, clause: Int, binding: Int) -> Int {
  first = @words[clause]
  has_opening = first.is_condition()
    or first.role == :limit
    or lexicon.is_preposition(first.lower)
    or first.lower is "only" | "even"
    or lexicon.is_adverb(first.lower)
    or first.lower.ends_with("ing")
  for at in reverse @exposed(clause, binding) {
    ends_opening = @words[at].lower == ":" or (has_opening and @words[at].lower is "," | "then")
    if ends_opening and at + 1 < binding { return at + 1 }
    if has_opening and at > clause and @words[at - 1].is_in_opener { return at }
  }

  clause
}
