// Tells what kind of phrase starts at a position in a sentence, whose words have their roles.
import ./lexicon
import ./words { Word, after_any_phrase, has_phrase_at, lower_at }

// Steps over the adverbs that can come before a verb, such as "then" and "quickly".
pub fn after_common_adverbs(all: [Word], from: Int) -> Int {
  var at = from
  while lexicon.is_adverb(lower_at(all, at)) { at += 1 }
  at
}

// Steps over those and the rarer ones, such as "thus", at the start of a clause. The "not" of "not
// later than" and the "so" of "so long as" aren't adverbs there.
pub fn after_leading_adverbs(all: [Word]) -> Int {
  all.find_where(word => {
    word.role is :condition | :limit
      or not (lexicon.is_adverb(word.lower) or lexicon.is_rarer_adverb(word.lower))
  }) else all.size
}

// The prepositions that the lexicon has no other use for.
const more_prepositions: List<Text> = [
  "according to", "alongside", "amid", "amongst", "because of", "beneath", "beside", "besides",
  "concerning", "due to", "instead of", "next to", "out of", "regarding", "together with",
  "underneath", "up to", "versus",
]

// The position after a preposition of any kind, even one of several words.
pub fn after_preposition(all: [Word], at: Int) -> Int? {
  lower = lower_at(all, at)
  if lexicon.is_preposition(lower) or lexicon.is_rarer_preposition(lower) { return at + 1 }
  after_any_phrase(all, at, more_prepositions)
}

// The position after the words that open an example, if they start here.
pub fn after_example_opening(all: [Word], at: Int) -> Int? {
  match (all[at].lower[..], lower_at(all, at + 1)) {
    ("e.g" | "i.e", _) => at + 1
    ("such", "as") | ("for", "example" | "instance") => at + 2
    else => none
  }
}

const description_openings: List<Text> = [
  "including", "namely", "like", "especially", "in particular", "other than", "apart from", "which",
]

// Likewise for a description, apart from one that opens with a preposition.
pub fn after_description_opening(all: [Word], at: Int) -> Int? {
  after_any_phrase(all, at, description_openings)
}

// Whether a phrase that could stand between commas starts at a position. With commas to set it off,
// that takes in a remark such as "e.g. CAN", "however" or "time permitting".
pub fn opens_phrase_between_commas(all: [Word], from: Int) -> Bool {
  at = after_common_adverbs(all, from)
  word = all.get(at) else return false
  word.role is :condition | :limit
    or lexicon.is_preposition(word.lower)
    or lexicon.opens_remark(word.lower)
    or word.lower is "," | "however" | "twice"
    or lower_at(all, at + 1) == "permitting"
}

// Whether a clause opens with a phrase that says when or how, and not with its subject, as "on
// reset the host" does. There may be no comma, so a remark doesn't count.
pub fn opens_phrase_before_subject(all: [Word]) -> Bool {
  at = after_leading_adverbs(all)
  word = all.get(at) else return false
  word.role is :condition | :limit
    or word.lower is "thereafter" | "therefore"
    or after_preposition(all, at) is not none
}

// Whether a clause opens with a word such as "the" or "it".
pub fn starts_noun(all: [Word]) -> Bool {
  first = lower_at(all, after_leading_adverbs(all))
  lexicon.is_determiner(first) or lexicon.is_pronoun(first)
}

// Whether the phrase before a position could end there.
pub fn may_follow_phrase(all: [Word], at: Int) -> Bool {
  after_preposition(all, at - 1) != at and not ends_opening(all, at - 1)
}

const long_openings: List<Text> = [
  "provided that", "providing that", "given that", "assuming that", "except that", "in case",
  "in the event that", "on condition that", "on the condition that", "each time", "every time",
  "whether or not",
]

// Whether the words that open a condition or a limit end at a position.
fn ends_opening(all: [Word], at: Int) -> Bool {
  all[at].role is :condition | :limit
    or (all.get(at - 2)?.role == :limit and all[at].lower == "than")
    or long_openings.any(it => has_phrase_at(all, at - it.count(" "), it))
}
