import ../reading/passages
import ../reading/spelling

// Divides a sentence whose branches are marked by square brackets.
fn divided(marked: Str, kind: Kind = :verbs) -> List<Text> {
  source = marked.replace("[", " ").replace("]", " ")
  all = passages.read(source)[0].words
  var branches = List<Span>(), from = 0
  for at, word in all {
    if marked.get(word.span.from - 1) == '[' { from = at }
    if marked.get(word.span.to) == ']' { branches.push(Span { from, to: at + 1 }) }
  }

  head = words.find_role(all, :marker) else branches[0].from
  fork = Fork { kind, head, branches, tail: branches[branches.size - 1].to }
  divide(all, fork).map(piece => spelling.plain_text(source, piece.map(at => all[at])))
}

test "each piece gets what comes before and after the branches" {
  expect divided("If hot or wet, it shall [log] and [halt] unless idle")
    == ["If hot or wet, it shall log unless idle", "If hot or wet, it shall halt unless idle"]
}

test "each branch may have a condition or a negation of its own" {
  expect divided("It shall [open if hot] and [close if cold]")
    == ["It shall open if hot", "It shall close if cold"]
  expect divided("It [shall not log] and [shall halt]", kind: :clauses)
    == ["It shall not log", "It shall halt"]
}

test "alternatives are refused, wherever the cut is" {
  marked = each(
    "It shall [log] or [halt]",
    "It shall [log] and [halt or wait]",
    "It shall wait or [log] and [halt]",
  )
  expect divided(marked) fails Hold.alternatives
}

test "an or may be inside an item, but not between two" {
  expect divided("It shall use\n- [x or y]\n- [z]", kind: :list)
    == ["It shall use x or y", "It shall use z"]
  expect divided("It shall use\n- [x or]\n- [z]", kind: :list) fails Hold.alternatives
}

test "a fork that would lose something is refused" {
  expect divided("It shall [not log] and [halt]") fails Hold.negation
  expect divided("It shall [log] and [halt if hot]") fails Hold.condition
  expect divided("[If hot it shall log] and [we shall halt]") fails Hold.condition
  expect divided("It shall [log] twice and [halt]") fails Hold.tangled
}

test "a fork that would lose a shared deadline, or its figure, is refused" {
  expect divided("It shall [log] and [halt] within 5 ms")
    == ["It shall log within 5 ms", "It shall halt within 5 ms"]
  expect divided("It shall [log] and [halt within 5 ms]") fails Hold.timing
  expect divided("It shall within [5 ms log] and [halt]") fails Hold.timing
}

test "a fork that would part a binding word from its subject is refused" {
  marked = each(
    "[It shall stop] and [the current] at rest shall be low",
    "[It shall stop] and [the fan shall run] and shall hum",
    "[It shall stop] and [shall hum]",
  )
  expect divided(marked, kind: :clauses) fails Hold.subject
}
