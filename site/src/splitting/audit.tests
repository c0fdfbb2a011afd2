import ../reading/passages
import ./breakdown
import ./helpers { split_fully }

test "a later split can't take away the condition that let a piece off another" {
  expect split_fully("It shall log the fault and, if wet, stop the motor, and shall halt if hot.")
    == ["It shall log the fault and, if wet, stop the motor.", "It shall halt if hot."]
}

test "a condition in one item doesn't let its whole list off an earlier one" {
  source = "It shall log the fault if hot and stop these:\n- the fan if cold\n- the pump"
  expect split_fully(source).all(wording => wording.contains("if hot"))
}

test "a piece is still an earlier duty once a limit has been left with another" {
  expect split_fully("It shall measure and report the load to within 2 kg and not halt.").size == 3
}

test "a second shall in an item doesn't free it from an inner lead-in's condition" {
  expect split_fully("It shall:\n- during boot:\n  - log the fault and shall halt\n  - hum")
    == ["It shall during boot: log the fault and shall halt.", "It shall during boot: hum."]
}

// Audits a piece that has all of a passage but the words between square brackets.
fn check_without(marked: Str) fails Hold {
  source = marked.replace("[", " ").replace("]", " ")
  all = breakdown.break_down(source, passages.read(source)[0].words, Map()).words
  check(
    all,
    find_landmarks(all),
    List.filled_by(all.size, at => at).filter(at => {
      before = marked[..all[at].span.from]
      before.count("[") == before.count("]")
    }),
  )
}

test "a piece may go without what belongs to another duty, or to another item" {
  marked = each(
    "It shall open if hot[ and close if cold]",
    "It [shall not open if hot and ]shall close",
    "It shall open[ and not close]",
    "It shall open[ and shall close within 5 ms]",
    "It shall [open within 5 ms and ]close",
    "It shall open[ and, if cold, close]",
    "It shall:\n[ - ]open\n[ - if cold, not use x or y]",
  )
  expect check_without(marked) succeeds
}

test "a piece can't go without a condition, a negation or an or that may govern it" {
  conditional = each(
    "[If hot, ]it shall open if wet",
    "If wet, it shall open[ and close if cold]",
    "It shall [open if hot and ]close unless idle",
    "It shall [hum and, if hot, open and ]close",
    "It shall:\n - [during boot:\n    - ]test RAM",
    "It shall hum:\n - [if hot, ]it shall open",
    "It [shall hum and, if hot, ]shall open",
  )
  expect check_without(conditional) fails Hold.condition
  negated = each("It shall [hum and not open and ]close", "It shall:\n[ - not open and ]close")
  expect check_without(negated) fails Hold.negation
  parted = each("It shall hum[ and open or close]", "It shall open or[ close]")
  expect check_without(parted) fails Hold.alternatives
}

test "a piece can't go without a deadline that opens or closes its sentence" {
  marked = each(
    "[Within 5 ms, ]it shall open",
    "If hot, it shall, by default, open[ and, if cold, close within 5 ms]",
    "It shall:\n - open[ and close within 5 ms;\n - hum]",
  )
  expect check_without(marked) fails Hold.timing
}
