import ../reading/passages
import ../reading/spelling
import ./breakdown { Breakdown, Choices, Outcome }
import ./forks { Hold }
import ./pieces { Doubt }

fn break_all(source: Str, choices: Choices) -> List<Breakdown> {
  passages.read(source).map(passage => breakdown.break_down(source, passage.words, choices))
}

// The requirements that come of a text if nobody steps in.
pub fn split(source: Str, choices: Choices = Map()) -> List<Text> {
  break_all(source, choices).flat_map(found => {
    found.pieces.map(piece => spelling.sentence(source, piece.words))
  })
}

// The requirements that come of a text if the engineer takes every split on offer.
pub fn split_fully(source: Str) -> List<Text> { split_by(source, 0xff) }

// The same, if each switch that appears is set by the next bit of `switches`.
pub fn split_by(source: Str, switches: u8) -> List<Text> {
  var choices: Choices = Map()
  loop {
    count = choices.size
    for it in break_all(source, choices).flat_map(found => found.splits) {
      if not choices.has(it.key) { choices[it.key] = (switches >> (choices.size % 8)) & 1 == 1 }
    }

    if choices.size == count { return split(source, choices: choices) }
  }
}

// Whether the text is one requirement for this reason, whatever the engineer asks for.
pub fn is_held(source: Str, hold: Hold) -> Bool {
  split_fully(source).size == 1
    and break_all(source, Map()).any(found => found.splits.any(it => it.outcome == :held(hold)))
}

pub fn doubts(source: Str) -> List<Doubt> {
  break_all(source, Map()).flat_map(found => found.splits.filter_map(it => it.doubt))
}

// A drawn phrase between commas is made of one or two of these.
pub const phrase_parts: List<Text> = [
  "on a watchdog alarm",
  "by default",
  "if hot",
  "however",
  "within 2 bar",
  "time permitting",
  "with the door open and the key held",
  "with no operator present",
  "on an alarm or a stall",
  "only on Mondays",
  "to protect the motor",
  "in a safe, controlled manner",
  "in turn",
  "on start, reset and shutdown",
  "for tasks, timers and queues",
  "where the host must wait",
  "to limit the current, protect the motor and avoid the stall",
  "for faults (slips, stalls)",
]
