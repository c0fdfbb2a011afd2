import ./spelling

fn marked(source: Str) -> List<Text> {
  all = words.scan(source, Span { from: 0, to: source.size })
  find_vague(all)
    .map(it => "{spelling.plain_text(source, all[it.at.from..it.at.to])}: {it.gap.name}")
}

test "each vague phrase is marked once, with what it leaves out" {
  expect marked("Promptly reply, as quickly as possible.")
    == ["Promptly: deadline", "as quickly as possible: deadline"]
  expect marked("Poll at regular intervals with low interrupt latency, pausing briefly")
    == ["regular intervals: period", "low interrupt latency: bound", "briefly: duration"]
  expect marked("Wait about 10 ms or a few ticks") == ["about 10 ms: bound", "few ticks: bound"]
}

test "a timing with a number isn't marked, and nor is a word that has nothing to do with time" {
  source = each(
    "Reply within 5 ms.",
    "Poll periodically, every 10 ms.",
    "Run low priority tasks on a real-time kernel.",
    "Warn about the timeout as soon as it ends.",
  )
  expect marked(source).is_empty()
}

test "a deadline that's left open by feasible, about, TBD or the like is marked" {
  phrase = each(
    "as soon as feasible",
    "straight away",
    "reasonable amount of time",
    "about 10ms",
    "TBD ms",
  )
  expect marked("Reply {phrase}.").map(it => "{it.cut(':').0}") == ["{phrase}"]
}
