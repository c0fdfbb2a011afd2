// Joins a text's lines into blocks, nests its lists and marks its headings.
import ./blocks { Block, with_marker, without_marker }
import ./figures
import ./headings
import ./items
import ./lines { Line, Marker }
import ./nesting
import ./quotations
import ./span { Span }
import ./words { Word }
import ./wrapping

pub fn read(source: Str) -> List<Block> {
  var all = lines.read(source)
  quotations.mark(edit all)
  for at in 1..all.size {
    is_joined = all[at].follows_page and wrapping.spans_page(all[at - 1], all[at])
    if is_joined { all[at].follows_gap = false }
  }

  var found = List<Block>()
  for at in 0..all.size {
    if found.last() is some(last) and figures.starts_line(source, last, all, at) {
      all[at].marker = none
    }

    if start_block(found, all, at) is some(block) {
      found.push(block)
    } else {
      found[found.size - 1].words.extend(all[at].words)
    }
  }

  nesting.nest(edit found)
  headings.mark(edit found)
  found
}

// The block that a line starts, or none if it goes on from the one before.
fn start_block(before: [Block], all: [Line], at: Int) -> Block? {
  line = all[at]
  marked = with_marker(line)
  previous = before.last()
    else return if figures.is_likely_marker(marked) { marked } else { without_marker(line) }

  if line.words[0].is_in_quotation or figures.starts_with_minus(previous, all, at) { return none }
  if items.follows_list(previous, line, all.get(at + 1)) { return without_marker(line) }
  if items.is_lone_conjunction(line) { return none }
  is_mid_sentence = wrapping.is_in_mid_sentence(previous, line)
  if figures.is_likely_marker(marked, is_mid_sentence: is_mid_sentence) { return marked }
  if not is_mid_sentence and items.is_unmarked_item(before, all, at) {
    return unmarked_item(previous, line)
  }

  if wrapping.goes_on(previous, line) { none } else { without_marker(line) }
}

// Its marker has no width, and stands where a bullet would.
fn unmarked_item(previous: Block, line: Line) -> Block {
  from = line.words[0].span.from
  nothing = Word { span: Span { from, to: from }, lower: "" }
  Block {
    ..without_marker(line),
    marker: Marker { word: nothing, style: :unmarked },
    is_packed: previous.is_unmarked() and not line.follows_gap,
  }
}
