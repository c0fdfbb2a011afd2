// Each pair has the position of a row, and that of the row that it's attached to.
fn attached(source: Str, pairs: [(Int, Int)]) -> List<Attachment> {
  rows = text_rows.read(source)
  pairs.map(((from, to)) => Attachment { context: end_at(rows[from]), target: end_at(rows[to]) })
}

fn governing_in(source: Str, pairs: [(Int, Int)]) -> List<List<Int>> {
  governing(attached(source, pairs), text_rows.read(source))
}

fn link_after(first: Str, pair: (Int, Int), second: Str) -> Link? {
  rows = text_rows.read(second)
  carry(attached(first, [pair]), text_rows.read(first), rows)[0].link_in(rows)
}

test "a heading stands for all that's under it, and not for another of the same name" {
  source = "1 Test\nIt is idle.\n1.1 Motor\nIt shall stop.\n2 Test\nIt shall run."
  expect governing_in(source, [(1, 0)]) == [[1], [], [1], [1], [], []]
}

test "each row governs once, in the text's order" {
  source = "4 When open\nIt shall brake.\nException: the key is in."
  expect governing_in(source, [(2, 1), (2, 0), (0, 0)])[1] == [0, 2]
}

test "a row doesn't govern itself, and doesn't pass its own context on" {
  source = "Faults\nIf hot, it shall halt. It shall log. It shall glow."
  expect governing_in(source, [(1, 2), (2, 3)]) == [[], [], [1], [2]]
  expect governing_in(source, [(1, 0)]) == [[1], [], [1], [1]]
}

test "nothing can be attached to a sentence that gives no requirement, nor a sentence to itself" {
  source = "It is idle. It shall stop."
  all = attached(source, [(1, 0), (1, 1), (0, 1)])
  expect loose(all, text_rows.read(source)) == all[..2]
}

const fan = "3 Fan\n3.1 These apply in the self-test.\n3.2 It shall run."

test "clause numbers, line wraps, page breaks and new rows make no difference" {
  revised = "1 Scope\n7 Fan\n7.4 These apply in\nPage 2\nthe self-\ntest.\n7.5 It shall run."
  expect link_after(fan, (1, 2), revised) == Link { context: 2, target: 3 }
}

test "an attachment is loose if its two rows come to be read as one" {
  expect link_after(fan, (1, 2), "3 Fan\nIt shall run. These apply in the self-test.") is none
}

test "an attachment is loose if either row has other words, other headings or a twin" {
  changed = each(
    fan.replace("self-test", "test"),
    fan.replace("run", "hum"),
    fan.replace("Fan", "Pump"),
    fan.replace("3.2", "3.2 Motor\n"),
    "{fan} It shall run.",
    "{fan}\n4 Fan\nThese apply in the self-test.",
  )
  expect link_after(fan, (1, 2), changed) is none
}

test "an attachment is loose if its row had a twin in the old text, under the same heading" {
  expect link_after("{fan} It shall run.", (1, 2), fan) is none
  expect link_after(fan, (1, 2), "{fan}\n4 Pump\nIt shall run.") == Link { context: 1, target: 2 }
}

test "a row that's been lost keeps its old words, and isn't found again unasked" {
  (before, after) = (text_rows.read(fan), text_rows.read(fan.replace("run", "hum")))
  [back] = carry(carry(attached(fan, [(1, 2)]), before, after), after, before) else panic("one")
  expect back.context == end_at(before[1])
  expect back.target == End { at: none, words: "It shall run.", section: "Fan" }
}

test "an attachment is loose if the same text is now cut into other rows" {
  var all = attached(fan, [(1, 2)])
  all[0].context.words = "These apply in"
  expect loose(all, text_rows.read(fan)) == all
}
