// Tells what kind of condition a word such as "if" starts.
import ./limits
import ./words { Word, lower_at }

pub type Sense =
  | trigger    // It says when a duty applies: "if hot", "during boot".
  | exception  // "unless idle"
  | qualifier  // It only says how, or how far: "without braking", "for each task", "if possible".

// A condition in an example or a description is about a thing, and not a duty, so it has no sense.
pub fn sense_at(all: [Word], at: Int) -> Sense? {
  word = all.get(at) else return none
  if word.role != :condition or word.is_attached() { return none }
  if is_exception(word.lower) { return :exception }
  is_delay = word.lower == "after" and all.get(at + 1)?.is_number() == true
  if is_delay or qualifies(word.lower) or is_hedged(all[at + 1..]) { :qualifier } else { :trigger }
}

pub fn is_exception(lower: Str) -> Bool { lower is "unless" | "except" | "provided" }

// Whether a condition has a subject and a verb, as "if it is hot" does and "during boot" doesn't.
pub table opens_clause(lower: Str) -> Bool {
  "if" or "when" or "whenever" or "while" or "whilst" or "where" or "wherever" or "until" => true
  "unless" or "except" or "provided" or "providing" or "assuming" or "once" or "should" => true
  "as" or "so" or "whether" or "iff" or "till" => true
  else                                         => false
}

table qualifies(lower: Str) -> Bool {
  "for" or "with" or "without" or "excluding" or "regardless" or "whether" => true
  "until" or "till" or "before" or "prior" => true
  else                                     => false
}

// "If needed" and "as soon as possible"
fn is_hedged(rest: [Word]) -> Bool {
  for word in rest.first_items(3) {
    if word.is_glue() { break }
    if is_hedge(word.lower) { return true }
  }

  false
}

table is_hedge(lower: Str) -> Bool {
  "possible" or "practicable" or "practical" or "feasible" or "appropriate" or "applicable" => true
  "necessary" or "needed" or "required" => true
  else                                  => false
}

// Whether the word before a condition changes what it says, as in "never when idle", "other than
// during boot" and "5 ms after reset".
pub fn is_modified(all: [Word], at: Int) -> Bool {
  claim if all.get(at - 1)?.negates() == true { result }

  before = all.get(at - 1) else return false
  if before.negates() { return true }
  match before.lower {
    "only" | "even" | "just" | "solely" | "exclusively" | "than" | "latest" | "earliest" => true
    "from" | "of" => lower_at(all, at - 2) is "apart" | "aside" | "instead"
    "save" => all.get(at - 2)?.role is some(:plain | :separator)
    else => has_delay(all, at)
  }
}

// The figure in "within 5 ms after reset" is the limit's.
fn has_delay(all: [Word], at: Int) -> Bool {
  lower_at(all, at) is "after" | "before" | "prior"
    and (limits.is_time_unit(lower_at(all, at - 1)) or all.get(at - 1)?.is_number() == true)
    and not any start in at - 5..at { all.get(start)?.role == :limit }
}
