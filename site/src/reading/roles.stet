// Finds the words that carry a sentence's logic: what binds, what negates, what sets a condition.
import json { Json }
import ./abbreviations
import ./conditions
import ./lexicon
import ./limits
import ./words { Role, Word, has_phrase_at, lower_at }

// How firmly a requirement binds, from the firmest down.
pub table Force | label: Str {
  mandatory     | "Mandatory"
  recommended   | "Recommended"
  expected      | "Expected"
  permitted     | "Permitted"
}

Force is Json

table force_of_word(lower: Str) -> Force? {
  "shall" or "must" or "shan't" or "mustn't" => :mandatory
  "required" or "has" or "have" or "needs" or "need" or "is" or "are" => :mandatory
  "should" or "shouldn't" or "ought"         => :recommended
  "will" or "won't"                          => :expected
  "may"                                      => :permitted
  else                                       => none
}

// The force of the firmest binding word, or none if nothing binds.
pub fn force(sentence: [Word]) -> Force? {
  clause = sentence[main_clause(sentence)..]
  var forces = List<Force>()
  for at, word in clause {
    if word.role != :binding { continue }
    found = force_of_word(word.lower) else continue
    forces.push(if found == :permitted and forbids(clause, at) { :mandatory } else { found })
  }

  forces.min_by(found => Int(found))
}

// The first binding word that isn't in an opening condition, or straight after "that".
pub fn main_binding(sentence: [Word]) -> Int? {
  for at in main_clause(sentence)..sentence.size {
    follows_relative = lexicon.is_relative(lower_at(sentence, at - 1))
    if sentence[at].role == :binding and not follows_relative { return at }
  }

  none
}

// The first binding word of a sentence whose words have no roles yet.
pub fn binding_in(sentence: [Word]) -> Int? { words.find_role(assigned(sentence), :binding) }

// Where the main clause starts, if it plainly follows a condition such as "If no task must wait,".
fn main_clause(sentence: [Word]) -> Int {
  if not conditions.opens_clause(lower_at(sentence, 0)) { return 0 }
  comma = sentence.find_where(word => word.lower is "," | "shall") else return 0
  next = sentence[comma..].first_where(word => word.role == :binding or word.is_link())
  if sentence[comma].lower == "," and next?.role == :binding { comma + 1 } else { 0 }
}

// "May not", "may only" and "no task may" permit nothing.
fn forbids(words: [Word], may: Int) -> Bool {
  lower_at(words, may + 1) is "not" | "never" | "only"
    or words[..may].any(word => word.lower is "no" | "only")
}

// The words of one sentence, each with its role.
pub fn assigned(take sentence: List<Word>) -> List<Word> {
  for at in 0..sentence.size { sentence[at].role = role_at(sentence, at) }

  // Beside a "shall", a milder word usually just describes, as in "if a task will overrun".
  is_bound = words.has_role(sentence, :binding)
  for at in 0..sentence.size {
    starts_clause = lower_at(sentence, at - 1) is "and" | "but"
    if binds_mildly(sentence, at) and (starts_clause or not is_bound) {
      sentence[at].role = :binding
    }
  }

  sentence
}

fn role_at(sentence: [Word], at: Int) -> Role {
  if sets_limit(sentence, at) { return :limit }
  if sets_condition(sentence, at) and not opens_closing_limit(sentence, at) { return :condition }
  if offers_alternative(sentence, at) { return :alternative }
  match lower_at(sentence, at) {
    "shall" | "must" | "should" | "shan't" | "mustn't" | "shouldn't" => {
      if is_only_mentioned(sentence, at) { :plain } else { :binding }
    }
    "not" | "no" | "never" | "neither" | "nor" | "none" | "nothing" | "cannot" => :negation
    "unable" | "forbidden" | "prohibited" => :negation
    "and" | "but" => :conjunction
    "." if abbreviations.is_inside_name(sentence, at) => :plain
    "," | ";" | ":" | "." => :separator
    else => :plain
  }
}

// "Is" and "are" bind before these, as in "logging is mandatory".
const binding_after_is: List<Text> = [
  "to be", "mandatory", "forbidden", "prohibited", "not allowed", "not permitted",
]

pub fn binds_mildly(sentence: [Word], at: Int) -> Bool {
  (before, after) = (lower_at(sentence, at - 1), lower_at(sentence, at + 1))
  if lexicon.is_relative(before) or is_only_mentioned(sentence, at) { return false }
  match lower_at(sentence, at) {
    "will" | "won't" => before != "at"
    "may" => before is not "in" | "of" | "by" and not (sentence.get(at + 1)?.is_number() else false)
    "required" => before is "is" | "are" and after is "to" | "that"
    "has" | "have" | "needs" | "need" | "ought" => after == "to" and before != "not"
    "is" | "are" => binding_after_is.any(phrase => has_phrase_at(sentence, at + 1, phrase))
    else => false
  }
}

// A specification often explains the word "shall" before it uses it.
fn is_only_mentioned(sentence: [Word], at: Int) -> Bool {
  lower_at(sentence, at - 1) is "\"" | "“" | "'" | "‘"
    and lower_at(sentence, at + 1) is "\"" | "”" | "'" | "’"
}

fn sets_limit(sentence: [Word], at: Int) -> Bool {
  match lower_at(sentence, at) {
    "within" => true
    "in" => limits.is_in_time(sentence, at)
    "no" | "not" => lower_at(sentence, at + 2) == "than"
    "every" => sentence.get(at + 1)?.is_number() else false
    "once" => lower_at(sentence, at + 1) is "per" | "every"
    else => false
  }
}

// "In the event log" sets none.
const conditions_after_in: List<Text> = [
  "the event of", "the event that", "the event a", "the event an", "the event the", "response to",
  "the presence of",
]

fn sets_condition(sentence: [Word], at: Int) -> Bool {
  (before, after) = (lower_at(sentence, at - 1), lower_at(sentence, at + 1))
  ahead = sentence[at + 1..].first_items(3)
  match lower_at(sentence, at) {
    "if" | "when" | "whenever" | "while" | "whilst" | "where" | "wherever" | "unless" => true
    "iff" | "till" => before != "the"
    "until" | "after" | "before" | "during" | "upon" | "except" | "excluding" => true
    "without" => not ahead.any(word => word.lower == "delay")
    "under" => before != "in"
    "above" | "below" => ahead.any(word => word.is_number())
    "for" | "with" => compares(sentence, at) or after is "each" | "every" | "all" | "any"
    "assuming" | "whether" | "regardless" | "throughout" => true
    "once" => before != "at" and after is not "" | "." | "," | "and"
    "provided" | "providing" | "given" =>
      after == "that" or before is "" | "," or (after == "the" and before != "be")
    "following" => before != "the"
    "should" => after is "a" | "an" | "the" | "any" | "it"
    "subject" | "prior" => after == "to"
    "as" | "so" => after is "long" | "soon" and lower_at(sentence, at + 2) == "as"
    "each" | "every" => after == "time"
    "in" => ahead.any(word => word.lower is "case" | "mode" | "modes" | "state" | "absence")
      or conditions_after_in.any(phrase => has_phrase_at(sentence, at + 1, phrase))
    "on" | "at" => compares(sentence, at) or ahead.any(word => is_event(word.lower))
    else => false
  }
}

// The "at" of "shall keep the pressure at not less than 2 bar" only leads up to the limit.
fn opens_closing_limit(sentence: [Word], at: Int) -> Bool {
  is_preposition = sentence[at].lower is "at" | "on" | "for" | "with"
  if at == 0 or not is_preposition or not sets_limit(sentence, at + 1) { return false }
  for later in at + 1..sentence.size {
    if sets_condition(sentence, later) { break }
    if sentence[later].lower is "and" | "but" | ";" | ":" | "shall" | "must" { return false }
  }

  true
}

// "For pressures above 5 bar". The "less" of "on overcurrent in less than 5 ms" is the deadline's.
fn compares(sentence: [Word], preposition: Int) -> Bool {
  any at in preposition + 1..preposition + 4 {
    lower_at(sentence, at) is "above" | "below" | "exceeding" | "greater" | "less"
      and not limits.is_in_time(sentence, at - 1)
  }
}

table is_event(lower: Str) -> Bool {
  "startup" or "start-up" or "boot" or "power-up" or "power-on" or "reset" or "shutdown" => true
  "receipt" or "request" or "demand" or "detection" or "completion" or "expiry" => true
  "failure" or "error" or "loss" or "timeout" or "overflow" or "entry" or "exit" => true
  "receiving" or "detecting" or "entering" or "leaving" or "condition" => true
  else => false
}

fn offers_alternative(sentence: [Word], at: Int) -> Bool {
  match lower_at(sentence, at) {
    "or" => not states_bound(sentence, at)
    "and/or" | "or/and" | "and-or" | "either" | "alternatively" | "else" => true
    "otherwise" => lower_at(sentence, at - 1) is not "unless" | "stated" | "specified" | "agreed"
    else => false
  }
}

// The "or" of "5 ms or less" and of "less than or equal to" offers no choice.
fn states_bound(sentence: [Word], at: Int) -> Bool {
  follows_amount = sentence[..at].last_items(2).any(word => word.is_number())
  ends_phrase = lower_at(sentence, at + 2) is "" | "." | "," | ";" | "and"
  (follows_amount and lower_at(sentence, at + 1) is "less" | "more" and ends_phrase)
    or has_phrase_at(sentence, at - 1, "than or equal")
}
