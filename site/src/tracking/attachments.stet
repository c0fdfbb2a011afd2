// Which rows the engineer has attached to which, and what becomes of that when the text changes.
import json { Json }
import ../reading/text_rows { TextRow }

// One of an attachment's rows. `at` is where its words start in the text, in bytes, and is none if
// a change to the text has lost it. The words and the headings are then the last that it had.
pub data End is Json { at: Int?, words: Text, section: Text }

pub data Attachment is Json { context: End, target: End }

pub type Side = context | target

pub fn Side.other(self) -> Side {
  if self == :context { :target } else { :context }
}

pub fn Attachment.end(self, side: Side) -> read End {
  if side == :context { @context } else { @target }
}

// The positions of an attachment's rows.
pub data Link { context: Int, target: Int }

pub fn end_at(row: TextRow) -> End {
  End { at: row.spans.first()?.from, words: row.words, section: row.section }
}

// The words have to match too, since a later version of the page may cut the text into other rows.
pub fn End.find_in(self, rows: [TextRow]) -> Int? {
  at = try @at
  rows.find_where(row => row.spans.first()?.from == at and row.words == @words)
}

fn may_link(rows: [TextRow], link: Link) -> Bool {
  may_be(:context, rows[link.context])
    and may_be(:target, rows[link.target])
    and (link.target != link.context or rows[link.target].is_heading)
}

fn may_be(side: Side, row: TextRow) -> Bool {
  not row.spans.is_empty() and (side == :context or row.is_heading or row.binds)
}

// The positions of the rows that one side can have, if the other has this row or has none yet.
pub fn rows_for(side: Side, other: Int?, rows: [TextRow]) -> List<Int> {
  List
    .filled_by(rows.size, n => n)
    .filter(n => may_be(side, rows[n]) and (n != other or rows[n].is_heading))
}

pub fn Attachment.pointed_at(self, side: Side, row: TextRow) -> Attachment {
  match side {
    :context => Attachment { ..self, context: end_at(row) }
    :target => Attachment { ..self, target: end_at(row) }
  }
}

// It's none if the attachment is loose.
pub fn Attachment.link_in(self, rows: [TextRow]) -> Link? {
  link = Link { context: try @context.find_in(rows), target: try @target.find_in(rows) }
  if may_link(rows, link) { link } else { none }
}

// They're kept in the text's order, so that undoing a change gives the very same list again.
// Those that have lost a row stay in the order that they had.
pub fn in_order(all: [Attachment]) -> List<Attachment> {
  all.sorted_by(it => match (it.context.at, it.target.at) {
    (some(context), some(target)) => (context, target)
    else => (-1, -1)
  })
}

pub fn loose(all: [Attachment], rows: [TextRow]) -> List<Attachment> {
  all.filter(it => it.link_in(rows) is none)
}

// The attachments that aren't loose, by the position of the row that's attached.
pub fn by_context(all: [Attachment], rows: [TextRow]) -> Map<Int, List<Attachment>> {
  var found = Map<Int, List<Attachment>>()
  for it in all {
    if it.link_in(rows) is some(link) { found.get_or_insert(link.context, []).push(it) }
  }

  found
}

// For each row, the positions of the rows that are its requirements' context.
pub fn governing(all: [Attachment], rows: [TextRow]) -> List<List<Int>> {
  links = all.filter_map(it => it.link_in(rows)).sorted_by(link => link.context)
  List.filled_by(rows.size, n => governing_row(links, n, rows[n].headings))
}

fn governing_row(links: [Link], n: Int, headings: [Int]) -> List<Int> {
  var found = List<Int>()
  for link in links {
    applies = link.context != n and (link.target == n or headings.has(link.target))
    if applies and found.last() != link.context { found.push(link.context) }
  }

  found
}

// The attachments in a changed text. None is left out, and one that can't be carried over is loose.
pub fn carry(all: [Attachment], before: [TextRow], after: [TextRow]) -> List<Attachment> {
  all.map(it => Attachment {
    context: it.context.carried(before, after),
    target: it.target.carried(before, after),
  })
}

fn End.carried(self, before: [TextRow], after: [TextRow]) -> End {
  lost = End { ..self, at: none }
  was = before[@find_in(before) else return lost]
  if before.count(row => are_alike(row, was)) != 1 { return lost }
  [now] = after.filter(row => are_alike(row, was)) else return lost
  end_at(now)
}

fn are_alike(a: TextRow, b: TextRow) -> Bool {
  a.words == b.words and a.section == b.section and a.is_heading == b.is_heading
}
