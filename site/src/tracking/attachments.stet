// Which rows the engineer has attached to which, and what becomes of that when the text changes.
import json { Json }
import ../reading/text_rows { TextRow }

// One of an attachment's rows. `at` is where its words start in the text, in bytes, and is none if
// a change to the text has lost it. The words and the headings are then the last that it had.
pub data End is Json { at: Int?, words: Text, section: Text }

pub data Attachment is Json { context: End, target: End }

// The positions of an attachment's rows.
pub data Link { context: Int, target: Int }

pub fn end_at(row: TextRow) -> End {
  End { at: row.spans.first()?.from, words: row.words, section: row.section }
}

// The words have to match too, since a later version of the page may cut the text into other rows.
pub fn End.find_in(self, rows: [TextRow]) -> Int? {
  at = try @at
  rows.find_where(row => row.spans.first()?.from == at and row.words == @words)
}

pub fn may_link(rows: [TextRow], link: Link) -> Bool {
  (context, target) = (rows[link.context], rows[link.target])
  has_words = not context.spans.is_empty() and not target.spans.is_empty()
  has_words and (target.is_heading or (target.binds and link.target != link.context))
}

// It's none if the attachment is loose.
pub fn Attachment.link_in(self, rows: [TextRow]) -> Link? {
  link = Link { context: try @context.find_in(rows), target: try @target.find_in(rows) }
  if may_link(rows, link) { link } else { none }
}

// They're kept in the text's order, so that undoing a change gives the very same list again.
pub fn in_order(all: [Attachment]) -> List<Attachment> {
  all.sorted_by(it => (it.context.at else -1, it.target.at else -1))
}

pub fn loose(all: [Attachment], rows: [TextRow]) -> List<Attachment> {
  all.filter(it => it.link_in(rows) is none)
}

// The attachments that aren't loose, by the position of the row that's attached.
pub fn by_context(all: [Attachment], rows: [TextRow]) -> Map<Int, List<Attachment>> {
  var found = Map<Int, List<Attachment>>()
  for it in all {
    if it.link_in(rows) is some(link) { found.get_or_insert(link.context, []).push(it) }
  }

  found
}

// For each row, the positions of the rows that are its requirements' context.
pub fn governing(all: [Attachment], rows: [TextRow]) -> List<List<Int>> {
  links = all.filter_map(it => it.link_in(rows)).sorted_by(link => link.context)
  List.filled_by(rows.size, n => governing_row(links, n, rows[n].headings))
}

fn governing_row(links: [Link], n: Int, headings: [Int]) -> List<Int> {
  var found = List<Int>()
  for link in links {
    applies = link.context != n and (link.target == n or headings.has(link.target))
    if applies and found.last() != link.context { found.push(link.context) }
  }

  found
}

// The attachments in a changed text. None is left out, and one that can't be carried over is loose.
pub fn carry(all: [Attachment], before: [TextRow], after: [TextRow]) -> List<Attachment> {
  all.map(it => Attachment {
    context: it.context.carried(before, after),
    target: it.target.carried(before, after),
  })
}

fn End.carried(self, before: [TextRow], after: [TextRow]) -> End {
  lost = End { ..self, at: none }
  was = before[@find_in(before) else return lost]
  if before.count(row => are_alike(row, was)) != 1 { return lost }
  [now] = after.filter(row => are_alike(row, was)) else return lost
  end_at(now)
}

fn are_alike(a: TextRow, b: TextRow) -> Bool {
  a.words == b.words and a.section == b.section and a.is_heading == b.is_heading
}
