import ../drawing { pick }
import ./helpers { doubts, is_held, split, split_by, split_fully }

test "a closing condition is shared along with the words that modify it" {
  ending = each(", but never when idle", " solely when idle", " just before shutdown")
  expect split("It shall log the fault and stop the motor{ending}.")
    == ["It shall log the fault{ending}.", "It shall stop the motor{ending}."]
}

test "a sentence stays whole if the words that modify a closing condition may be the last duty's" {
  ending = each(", other than when idle", ", save when idle", " 5 ms after reset")
  expect is_held("It shall log the fault and stop the motor{ending}.", :condition)
}

test "a word that only looks as if it modifies a closing condition doesn't stop a split" {
  expect split_fully("It shall log the fault and save when idle.").size == 2
  expect split(
    "It shall log the fault within 1 ms and stop the motor within 5 ms after reset."
  ).size == 2
}

test "the condition of a closing prohibition isn't given to other duties unasked" {
  source =
    "It shall log the fault and shall not restart {each("unless", "before")} the key is held."
  expect split(source) == [source] and doubts(source) == [:reach]
  expect split("It shall not log and shall not restart unless the key is held.").size == 2
  expect split("It shall log the fault and shall not restart.").size == 2
}

test "a closing phrase with on or at is left with the last duty, and the split is only offered" {
  phrase = each(" on an emergency stop signal", " at 90 degrees", ", on overspeed", " (on a stall)")
  source = "The drive shall stop the motor and {each("", "shall ")}apply the brake{phrase}."
  expect split(source) == [source]
  expect split_fully(source)
    == ["The drive shall stop the motor.", "The drive shall apply the brake{phrase}."]
}

test "duties that each have a phrase with on or at, or a condition, are split unasked" {
  (own, link) = each(("on overcurrent", "and"), ("at 90 degrees", "and"), ("if hot", "and shall"))
  expect split("The drive shall stop the motor {own} {link} apply the brake on overspeed.")
    == ["The drive shall stop the motor {own}.", "The drive shall apply the brake on overspeed."]
}

test "a phrase that's known to be a condition, or that every piece gets, needs no asking" {
  expect split("It shall stop the motor and apply the brake on reset.")
    == ["It shall stop the motor on reset.", "It shall apply the brake on reset."]
  expect split("It shall detect and report overruns on the bus.")
    == ["It shall detect overruns on the bus.", "It shall report overruns on the bus."]
}

test "an on that closes no duty doesn't stop a split" {
  source = each(
    "It shall stop the motor on overcurrent and apply the brake.",
    "It shall stop the motor and, on an alarm, apply the brake.",
    "It shall stop the motor and switch the lamp on.",
    "It shall stop the motor and shall switch the lamp on within 5 ms.",
    "The fan shall stop and the lamp on the panel shall glow.",
    "It shall stop the motor and provide:\n- CAN on ARM",
    "It shall:\n- stop the motor\n- apply the brake on overspeed",
  )
  expect split(source).size == 2
}

// Each has the duty's number in it, in place of the star.
const own_conditions: List<Text> = [
  "", "", " if hot*", " during boot*", " unless idle*", " within 1* ms",
]

const duty_links: List<Text> = [" and", ", and", " but", " and shall", ", and the host shall"]

// None of these says when a duty applies. Those with commas go before their duty.
const harmless_phrases: List<Text> = [
  ", for safety,", ", if possible,", ", for each task,", ", as a result,", " without delay",
  " without braking", " as soon as possible", " where necessary", " for each task",
]

data Conditioned { link: u8, condition: u8 }

type Series = List<Conditioned> where 2 <= it.size <= 4

fn condition_of(n: Int, duty: Conditioned) -> Text {
  pick(own_conditions, duty.condition).replace("*", "{n}")
}

fn series_text(duties: [Conditioned], phrase: Str, position: Int) -> Text {
  var text = "It shall"
  for n, duty in duties {
    added = if n == position { phrase } else { "" }
    (before, after) = if added.ends_with(",") { (added, "") } else { ("", added) }
    if n > 0 { text.add(pick(duty_links, duty.link)) }
    text.add("{before} log the thing{n}{after}{condition_of(n, duty)}")
  }

  "{text}."
}

test "a harmless phrase never frees a duty from a condition or a deadline" (
  duties: Series,
  phrase: u8,
  position: u8,
) {
  plain = split_fully(series_text(duties, "", 0))
  source = series_text(duties, pick(harmless_phrases, phrase), position % duties.size)
  found = split_fully(source)
  for n in 0..duties.size {
    was = plain.first_where(it => it.contains("thing{n}")) else panic("no duty is lost")
    now = found.first_where(it => it.contains("thing{n}")) else panic("no duty is lost")
    for other, duty in duties {
      condition = condition_of(other, duty)
      expect now.contains(condition) or not was.contains(condition)
    }
  }
}

// Each has the duty's number in it, in place of the star. None is a condition that's known.
const unknown_conditions: List<Text> = [
  " on signal*", " at level*", ", on a signal*", " (at level*)",
]

data Phrased { link: u8, phrase: u8? }

fn phrase_of(n: Int, duty: Phrased) -> Text {
  duty.phrase.map(it => pick(unknown_conditions, it).replace("*", "{n}")) else ""
}

test "unasked, only a duty with a phrase of its own goes without the one that closes its sentence" (
  first: Phrased,
  later: List<Phrased>,
  switches: u8,
) {
  duties = [first].list() + later.first_items(3)
  var source = "It shall"
  for n, duty in duties {
    if n > 0 { source.add(pick(duty_links, duty.link)) }
    source.add(" log the thing{n}{phrase_of(n, duty)}")
  }

  last = duties.size - 1
  closing = phrase_of(last, duties[last])
  for n, duty in duties {
    home = split(source).first_where(it => it.contains("thing{n}")) else panic("no duty is lost")
    expect home.contains(closing) or duty.phrase is not none
  }

  for wording in split_by(source, switches) {
    if not closing.is_empty() {
      expect wording.contains(closing) == wording.contains("thing{last}")
    }
  }
}

test "unasked, no object goes without the phrase that closes its series" (phrase: u8) {
  first = each("the thing0", "the thing0 to the disk")
  last = each("the thing1", "the thing1 to the host")
  closing = pick(unknown_conditions, phrase).replace("*", "1")
  for wording in split("It shall send {first} and {last}{closing}.") {
    expect wording.contains(closing)
  }
}
