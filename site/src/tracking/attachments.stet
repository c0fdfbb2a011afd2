// Which rows the engineer has attached to which, and what becomes of that when the text changes.
import json { Json }
import ../reading/text_rows { TextRow }

// One of an attachment's rows. `at` is where its words start in the text, in bytes, and is none if
// a change to the text has lost it. The words and the headings are then the last that it had.
pub data End is Json { at: Int?, words: Text, section: Text }

pub data Attachment is Json { context: End, target: End }

pub type Side = context | target

pub fn Side.other(self) -> Side {
  if self == :context { :target } else { :context }
}

pub fn Attachment.end(self, side: Side) -> read End {
  if side == :context { @context } else { @target }
}

// The positions of an attachment's rows.
pub data Link { context: Int, target: Int }

pub fn end_at(row: TextRow) -> End {
  End { at: row.spans.first()?.from, words: row.words, section: row.section }
}

// The words have to match too, since a later version of the page may cut the text into other rows.
pub fn End.find_in(self, rows: [TextRow]) -> Int? {
  claim if result is some(n) {
    rows[n].words == @words and rows[n].spans.first()?.from == @at
  }

  at = try @at
  rows.find_where(row => row.spans.first()?.from == at and row.words == @words)
}

fn may_link(rows: [TextRow], link: Link) -> Bool {
  may_be(:context, rows[link.context])
    and may_be(:target, rows[link.target])
    and (link.target != link.context or rows[link.target].is_heading)
}

fn may_be(side: Side, row: TextRow) -> Bool {
  not row.spans.is_empty() and (side == :context or row.is_heading or row.binds)
}

// The positions of the rows that one side can have, if the other has this row or has none yet.
pub fn rows_for(side: Side, other: Int?, rows: [TextRow]) -> List<Int> {
  List
    .filled_by(rows.size, n => n)
    .filter(n => may_be(side, rows[n]) and (n != other or rows[n].is_heading))
}

pub fn Attachment.pointed_at(self, side: Side, row: TextRow) -> Attachment {
  match side {
    :context => Attachment { ..self, context: end_at(row) }
    :target => Attachment { ..self, target: end_at(row) }
  }
}

// It's none if the attachment is loose.
pub fn Attachment.link_in(self, rows: [TextRow]) -> Link? {
  claim if result is some(link) {
    rows[link.context].words == @context.words and rows[link.target].words == @target.words
  }

  link = Link { context: try @context.find_in(rows), target: try @target.find_in(rows) }
  if may_link(rows, link) { link } else { none }
}

// They're kept in the text's order, so that undoing a change gives the very same list again.
// Those that have lost a row stay in the order that they had.
pub fn in_order(all: [Attachment]) -> List<Attachment> {
  all.sorted_by(it => match (it.context.at, it.target.at) {
    (some(context), some(target)) => (context, target)
    else => (-1, -1)
  })
}

pub fn loose(all: [Attachment], rows: [TextRow]) -> List<Attachment> {
  all.filter(it => it.link_in(rows) is none)
}

// The attachments that aren't loose, by the position of the row that's attached.
pub fn by_context(all: [Attachment], rows: [TextRow]) -> Map<Int, List<Attachment>> {
  var found = Map<Int, List<Attachment>>()
  for it in all {
    if it.link_in(rows) is some(link) { found.get_or_insert(link.context, []).push(it) }
  }

  found
}

// For each row, the positions of the rows that are its requirements' context.
pub fn governing(all: [Attachment], rows: [TextRow]) -> List<List<Int>> {
  claim result.size == rows.size
  claim every n, found in result {
    every context: Int {
      found.has(context) == all.any(it => gives(it, rows, context, n))
    }
  }

  claim every found in result { is_rising(found) }

  links = links_in_order(all, rows)
  List.filled_by(rows.size, n => governing_row(links, n, rows[n].headings))
}

fn links_in_order(all: [Attachment], rows: [TextRow]) -> List<Link> {
  claim every link in result { all.any(it => it.link_in(rows) == link) }
  claim every it in all {
    if it.link_in(rows) is some(link) { result.has(link) }
  }

  claim every i in 1..result.size { result[i - 1].context <= result[i].context }

  all.filter_map(it => it.link_in(rows)).sorted_by(link => link.context)
}

// Whether an attachment makes one row context for the requirements of another.
spec fn gives(attachment: Attachment, rows: [TextRow], context: Int, n: Int) -> Bool {
  link = attachment.link_in(rows) else return false
  link.context == context and reaches(link, n, rows[n].headings)
}

spec fn reaches(link: Link, n: Int, headings: [Int]) -> Bool {
  link.context != n and (link.target == n or headings.has(link.target))
}

// Each comes once, in the text's order.
spec fn is_rising(positions: [Int]) -> Bool {
  every i in 1..positions.size { positions[i - 1] < positions[i] }
}

fn governing_row(links: [Link], n: Int, headings: [Int]) -> List<Int> {
  proved require every i in 1..links.size { links[i - 1].context <= links[i].context }
  claim is_rising(result)
  claim every context: Int {
    result.has(context) == links.any(link => link.context == context and reaches(link, n, headings))
  }

  var found = List<Int>()
  for link in links {
    applies = link.context != n and (link.target == n or headings.has(link.target))
    if applies and found.last() != link.context { found.push(link.context) }
  }

  found
}

// The attachments in a changed text. None is left out, and one that can't be carried over is loose.
pub fn carry(all: [Attachment], before: [TextRow], after: [TextRow]) -> List<Attachment> {
  claim result.size == all.size
  claim every n, now in result { have_same_words(all[n], now) }
  claim every n, now in result {
    is_carried(all[n].context, now.context, before, after)
      and is_carried(all[n].target, now.target, before, after)
  }

  all.map(it => Attachment {
    context: it.context.carried(before, after),
    target: it.target.carried(before, after),
  })
}

pub spec fn have_same_words(a: Attachment, b: Attachment) -> Bool {
  a.context.words == b.context.words and a.target.words == b.target.words
}

pub spec fn keeps_attachments(before: [Attachment], after: [Attachment]) -> Bool {
  after.size >= before.size and every was in before { after.any(now => have_same_words(was, now)) }
}

// Every one is still there, other than a single one like `gone`.
pub spec fn keeps_all_but(gone: Attachment, before: [Attachment], after: [Attachment]) -> Bool {
  after.size >= before.size - 1 and every was in before { was == gone or after.has(was) }
}

// A row is followed if it occurs just once in each text, with the same words under the same
// headings, and is otherwise lost.
spec fn is_carried(was: End, now: End, before: [TextRow], after: [TextRow]) -> Bool {
  n = was.find_in(before) else return now.at is none
  is_sure = copies_of(before[n], before) == 1 and copies_of(before[n], after) == 1
  if not is_sure { return now.at is none }
  after.any(row => is_copy(row, before[n]) and row.spans.first()?.from == now.at)
}

spec fn copies_of(row: TextRow, rows: [TextRow]) -> Int { rows.count(it => is_copy(it, row)) }

spec fn is_copy(a: TextRow, b: TextRow) -> Bool {
  (a.words, a.section, a.is_heading) == (b.words, b.section, b.is_heading)
}

fn End.carried(self, before: [TextRow], after: [TextRow]) -> End {
  claim result.words == @words
  claim is_carried(self, result, before, after)

  lost = End { ..self, at: none }
  was = before[@find_in(before) else return lost]
  if before.count(row => are_alike(row, was)) != 1 { return lost }
  [now] = after.filter(row => are_alike(row, was)) else return lost
  end_at(now)
}

fn are_alike(a: TextRow, b: TextRow) -> Bool {
  a.words == b.words and a.section == b.section and a.is_heading == b.is_heading
}
