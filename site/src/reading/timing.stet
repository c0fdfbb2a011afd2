// Finds phrases that ask for a timing without giving a number that a test could check.
import json { Json }
import ./lexicon
import ./limits
import ./span { Span }
import ./words { Word, has_phrase_at, lower_at }

// The number that's missing, and how to ask the customer for it.
pub table Gap | question: Str {
  deadline    | "How soon, and measured from which event?"
  period      | "How often, and with how much jitter?"
  duration    | "For how long, at least and at most?"
  bound       | "What is the worst case allowed?"
}

Gap is Json

// `at` has the positions of the phrase's words.
pub data Vague { at: Span, gap: Gap }

pub fn find_vague(all: [Word]) -> List<Vague> {
  var found = List<Vague>(), from = 0
  while from < all.size {
    if vague_at(all, from) is some((size, gap)) {
      if not (gap == :period and states_period(all[from + size..])) {
        found.push(Vague { at: Span { from, to: from + size }, gap })
      }

      from += size
    } else {
      from += 1
    }
  }

  found
}

// The number of words in the vague phrase that starts here, and what it leaves out.
fn vague_at(all: [Word], at: Int) -> (Int, Gap)? {
  for (phrase, gap) in idioms {
    if phrase.starts_with(all[at].lower) and has_phrase_at(all, at, phrase) {
      return (phrase.count(" ") + 1, gap)
    }
  }

  if is_vague_amount(all[at].lower) {
    if has_phrase_at(all, at + 1, "amount of time") { return (4, :bound) }
    if all.get(at + 1) is some(next) and limits.is_joined_time(next) { return (2, :bound) }

    // One word may come between, as in "low interrupt latency" and "about 10 ms".
    for size in 2..=3 {
      if gap_of_noun(lower_at(all, at + size - 1)) is some(gap) { return (size, gap) }
      if lexicon.is_determiner(lower_at(all, at + 1)) { break }
    }
  }

  (1, try gap_of_adverb(all[at].lower))
}

const idioms: List<(Text, Gap)> = [
  ("as soon as possible", :deadline),
  ("as soon as practicable", :deadline),
  ("as soon as practical", :deadline),
  ("as soon as feasible", :deadline),
  ("as quickly as possible", :deadline),
  ("as fast as possible", :deadline),
  ("as early as possible", :deadline),
  ("as short as possible", :duration),
  ("as often as necessary", :period),
  ("at once", :deadline),
  ("right away", :deadline),
  ("straight away", :deadline),
  ("at the earliest opportunity", :deadline),
  ("in a timely manner", :deadline),
  ("in a timely fashion", :deadline),
  ("in real time", :deadline),
  ("in real-time", :deadline),
  ("near real-time", :deadline),
  ("near real time", :deadline),
  ("in due course", :deadline),
  ("in good time", :deadline),
  ("without delay", :deadline),
  ("fast enough", :deadline),
  ("from time to time", :period),
  ("for a while", :duration),
  ("too long", :duration),
  ("long enough", :duration),
]

table gap_of_adverb(lower: Str) -> Gap? {
  "immediately" or "instantly" or "instantaneously" or "promptly" or "quickly" => :deadline
  "rapidly" or "swiftly" or "shortly" or "eventually" or "timely" or "asap" => :deadline
  "periodically" or "regularly" or "frequently" or "occasionally" or "often" => :period
  "continuously" or "continually" or "constantly" or "routinely" => :period
  "briefly" or "momentarily" or "temporarily" => :duration
  "responsive" or "low-latency"               => :bound
  else                                        => none
}

table is_vague_amount(lower: Str) -> Bool {
  "low" or "high" or "minimal" or "negligible" or "small" or "short" or "brief" or "long" => true
  "reasonable" or "acceptable" or "adequate" or "sufficient" or "appropriate" => true
  "fast" or "quick" or "rapid" or "immediate" or "regular" or "frequent" or "extended" => true
  "undue" or "noticeable" or "excessive" or "significant" or "minimize" or "minimise" => true
  "few" or "several" or "some" or "about" or "approximately" or "around" or "roughly" => true
  "tbd" or "tbc" => true
  else           => false
}

table gap_of_noun(lower: Str) -> Gap? {
  "latency" or "jitter" or "delay" or "delays" or "overhead" or "response" or "time" => :bound
  "interval" or "intervals" or "rate" or "frequency" => :period
  "period" or "periods" or "duration" or "timeout" or "pause" => :duration
  "ns" or "us" or "µs" or "μs" or "ms" or "s" or "ticks" or "cycles" => :bound
  "microseconds" or "milliseconds" or "seconds" or "minutes" or "hours" => :bound
  else => none
}

// "Periodically, every 10 ms" leaves nothing to ask.
fn states_period(after: [Word]) -> Bool {
  near = after.first_items(4)
  any at, word in near {
    word.is_number() and lower_at(near, at - 1) is "every" | "at"
  }
}
