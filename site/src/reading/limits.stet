// Tells what kind of limit a word such as "within" starts.
import ./lexicon
import ./words { Word, has_phrase_at, lower_at }

// Whatever isn't a deadline or a period is an amount, even "within the partition".
pub type Limit = deadline | period | amount

pub fn limit_at(all: [Word], at: Int) -> Limit? {
  if all[at].role != :limit { return none }
  match all[at].lower {
    "every" | "once" => :period
    "in" => :deadline
    "within" => if time_size(all[at + 1..]) is not none { :deadline } else { :amount }
    else => if lower_at(all, at + 1) == "later" { :deadline } else { :amount }
  }
}

pub fn is_timing(all: [Word], at: Int) -> Bool { limit_at(all, at) is some(:deadline | :period) }

// Where the figure after a limit's first word ends, as "5 ms" does in "within 5 ms of the fault".
pub fn figure_end(all: [Word], at: Int) -> Int {
  rest = all[at + 1..]
  at
    + 1
    + (rest.find_where(word => word.role != :plain or lexicon.is_preposition(word.lower))
      else rest.size)
}

// Whether a limit starts at a position, with any words such as the "to" of "to within 2 kg".
pub fn starts_limit(all: [Word], at: Int) -> Bool {
  all[at..].first_where(word => not may_lead_to_limit(word))?.role == :limit
}

// The "in" of "in 5 ms" is the limit itself.
fn may_lead_to_limit(word: Word) -> Bool {
  word.role != :limit and lexicon.is_preposition(word.lower)
}

// Whether "in 5 ms", "in less than 5 ms" or "in under 5 ms" starts at a position.
pub fn is_in_time(all: [Word], at: Int) -> Bool {
  if all[at].lower != "in" { return false }
  var figure = at + 1
  if has_phrase_at(all, figure, "less than") { figure += 2 }
  if lower_at(all, figure) == "under" { figure += 1 }
  size = time_size(all[figure..]) else return false
  not is_measured_by_time(lower_at(all, figure + size))
}

// "In 1 ms steps" is no deadline.
table is_measured_by_time(lower: Str) -> Bool {
  "steps" or "increments" or "intervals" or "units" or "slices" or "slots" or "frames" => true
  "windows" or "periods" or "cycles" or "ticks" or "bursts" or "resolution" or "format" => true
  "mode" or "modes" or "state" => true
  else                         => false
}

const digit_marks = ascii_set("0123456789.,-")

// The number of words in the "2 ms", "2ms", "ten (10) seconds" or "50 clock cycles" that a phrase
// starts with.
fn time_size(phrase: [Word]) -> Int? {
  for at, word in phrase {
    is_digits = word.is_number() and word.lower.skip(0, digit_marks) == word.lower.size
    if is_digits or is_number_word(word.lower.cut('-').0) or word.lower is "(" | ")" { continue }
    if word.is_number() {
      return if is_joined_time(word) { at + 1 } else { none }
    }

    unit = if is_kind_of_time(word.lower) { at + 1 } else { at }
    return if at > 0 and is_time_unit(lower_at(phrase, unit)) { unit + 1 } else { none }
  }

  none
}

// "2ms"
pub fn is_joined_time(word: Word) -> Bool {
  word.is_number() and is_time_unit(word.lower[word.lower.skip(0, digit_marks)..])
}

table is_number_word(lower: Str) -> Bool {
  "one" or "two" or "three" or "four" or "five" or "six" or "seven" or "eight" or "nine" => true
  "ten" or "eleven" or "twelve" or "thirteen" or "fourteen" or "fifteen" or "sixteen" => true
  "seventeen" or "eighteen" or "nineteen" or "twenty" or "thirty" or "forty" or "fifty" => true
  "sixty" or "seventy" or "eighty" or "ninety" or "hundred" or "thousand" => true
  else => false
}

pub fn is_time_unit(lower: Str) -> Bool {
  lower is "ps" | "ns" | "us" | "µs" | "μs" | "ms" | "s" | "h"
    or is_time_noun(lower.strip_suffix("s") else lower)
}

table is_time_noun(singular: Str) -> Bool {
  "nanosecond" or "microsecond" or "millisecond" or "second" or "minute" or "hour" => true
  "nsec" or "usec" or "µsec" or "μsec" or "msec" or "sec" or "min" or "hr" => true
  "day" or "week" or "month" or "year" or "tick" or "cycle" => true
  else => false
}

table is_kind_of_time(lower: Str) -> Bool {
  "clock" or "cpu" or "processor" or "system" or "timer" or "scheduler" or "control" => true
  "bus" or "kernel" or "working" or "business" or "calendar" => true
  else => false
}
