// Tells a figure that starts a line, as in "2.5 A", from a clause number. Inside a sentence or a
// list it's a figure unless it plainly isn't, since a number too many does less harm than one too
// few. In these comments, a "/" is a line break.
import ./blocks { Block, with_marker }
import ./cues { awaits_word, ends_in_word, mentions_duty, opens_sentence }
import ./headings { heads_next, is_short_heading, looks_like_heading }
import ./lexicon
import ./lines { Line }
import ./words { Word, lower_at }

// Whether what looks like a line's marker is one of its words. `previous` has the line before.
pub fn starts_line(source: Str, previous: Block, all: [Line], at: Int) -> Bool {
  line = all[at]
  marker = line.marker else return false
  is_unfinished = may_go_on(previous, all, at)
  is_wrapped = is_unfinished and line.follows_full_line
  match marker.style {
    :bullet(_) | :unmarked => false
    :clause(_) => (is_unfinished or previous.last_word() == ":" or previous.is_unmarked())
      and not is_clause_number(source, previous, all, at)
    :tag => is_wrapped and not line.after_marker()[0].is_capitalized
    :letter(_) | :roman if marker.word.lower.ends_with(")") => false
    else =>
      is_wrapped and not line.is_in_series and not (is_short_heading(line) and heads_next(all, at))
  }
}

// A heading or a list's item needs no full stop, so it takes more than that to show it's
// unfinished.
fn may_go_on(previous: Block, all: [Line], at: Int) -> Bool {
  line = all[at]
  if line.follows_gap or previous.is_finished() or previous.is_markdown_heading() { return false }

  if line.follows_full_line or awaits_word(previous.words) { return true }
  if previous.has_list_marker() {
    return line.indent > previous.indent or all.get(at + 1)?.marker?.style == previous.marker?.style
  }

  not looks_like_heading(previous) or previous.words[0].lower == "if"
}

// What the word after a number may be, by its letters: "Nm", "UARTs" or "Safety".
type Noun = unit | acronym | other

fn noun_of(source: Str, word: Word) -> Noun {
  letters = source[word.span.from..word.span.to].char_list()
  if letters.size <= 2 { return :unit }
  is_acronym = letters.size <= 5 and letters[1..].any(letter => letter is 'A'..='Z')
  if is_acronym { :acronym } else { :other }
}

// Whether a number such as "4" or "3.2" is plainly a clause's, where a sentence or a list may go
// on.
fn is_clause_number(source: Str, previous: Block, all: [Line], at: Int) -> Bool {
  line = all[at]
  rest = line.after_marker()
  noun = noun_of(source, rest[0])

  // "It shall stop / 3.2 CAN frames shall be sent."
  if has_own_duty(previous, rest, noun) { return true }

  // "1 UART / 2 Timers". Once a list has kept one number it keeps the next, or else that item would
  // be lost.
  if previous.is_amount() and lines.comes_after(previous.words[0].lower, line.words[0].lower) {
    return is_set_apart(previous, line)
  }

  // "3.2 The cause" and "3.2 Stop the pump"
  opens_sentence(rest)
    or cues.is_order_with_object(rest)
    or numbers_series(previous, line, rest, noun)
    or numbers_heading(previous, all, at, noun)
}

// The "shall" of "2.5 Nm and shall log it" or of "2.5 Nm, it shall" may be the sentence's before.
fn has_own_duty(previous: Block, rest: [Word], noun: Noun) -> Bool {
  front = rest[..rest.find_where(word => lexicon.is_modal(word.lower)) else return false]
  if front.is_empty() or front.any(word => word.lower is "." | ";") { return false }
  if front.find_last_where(word => word.lower is "and" | "but") is some(link) {
    is_series = link + 1 < front.size and not lexicon.is_determiner(front[link + 1].lower)
    if noun == :unit or not is_series { return false }
  }

  is_bound = mentions_duty(previous.last_sentence()) or previous.last_word() == ":"
  is_bound or not (noun == :unit or front.any(word => word.lower == ","))
}

// "It shall log: / 3.1 Time / 3.2 Cause". But "2 CAN ports / 3 UARTs" and "3.2 Nm / 3.3 Nm" count
// up too, so those take an item before them that's known to be numbered.
fn numbers_series(previous: Block, line: Line, rest: [Word], noun: Noun) -> Bool {
  is_next_item = previous.marker?.style == line.marker?.style
    and not (mentions_duty(previous.words) or mentions_duty(rest))
  may_be_amount =
    has_whole_number(line) or noun == :unit or (noun == :acronym and previous.last_word() == ":")
  line.is_in_series and (is_next_item or not may_be_amount)
}

// "…SPI / 4 Safety / The fan shall run." The more it looks like a last item, the more it takes to
// show that it's a heading.
fn numbers_heading(previous: Block, all: [Line], at: Int, noun: Noun) -> Bool {
  line = all[at]
  if previous.last_word() == ":" or awaits_word(previous.words) { return false }
  heading = with_marker(line)
  if not looks_like_heading(heading) { return false }

  // "1 Timer" and "4 Timers"
  may_count = line.words[0].lower == "1"
    or (has_whole_number(line) and heading.words.any(word => word.lower.ends_with("s")))

  // "10 Baud / 20 Baud"
  has_same_unit = previous.is_amount() and lower_at(previous.words, 1) == heading.words[0].lower
  may_be_item = noun != :other or may_count or has_same_unit
  if is_set_apart(previous, line) or not may_be_item {
    return heads_next(all, at) or line.is_in_series
  }

  // That leaves "4 CAN bus" before chapter 5. "4 Nm", "4 UARTs" and one after an amount stay items.
  is_plainly_item = previous.is_amount() or noun == :unit or (noun == :acronym and may_count)
  heads_next(all, at) and line.is_in_series and not is_plainly_item
}

fn has_whole_number(line: Line) -> Bool { line.marker?.style == :clause(0) }

// Whether a blank line comes before a line, after items that had none between them.
fn is_set_apart(item: Block, line: Line) -> Bool { line.follows_gap and item.is_packed }

// Whether a marker is likely to be one, going by its style. In the middle of a sentence, only a
// bullet or a letter with a bracket is.
pub fn is_likely_marker(block: Block, is_mid_sentence: Bool = false) -> Bool {
  marker = block.marker else return false
  match marker.style {
    :bullet(_) => true
    :letter(_) | :roman => marker.word.lower.ends_with(")") or not is_mid_sentence
    :clause(0) => not is_mid_sentence and looks_like_heading(block)
    :clause(dots) => not is_mid_sentence and (dots > 1 or block.words[0].is_capitalized)
    else => not is_mid_sentence
  }
}

// Whether a line's dash isn't a bullet, but that of a "- 40 C" which goes on from the block before.
pub fn starts_with_minus(previous: Block, all: [Line], at: Int) -> Bool {
  (before, line) = (all[at - 1], all[at])
  if not line.may_start_with_minus() or not ends_in_word(before.words) { return false }
  is_unfinished = awaits_word(before.words) and not previous.is_markdown_heading()
  is_item = previous.marker is some(it) and (it.style == :unmarked or it.word.lower.ends_with(")"))
  stands_alone =
    (looks_like_heading(previous) and not is_item) or (line.follows_gap and not line.follows_page)
  follows_bullet = before.has_bullet() and before.marker == previous.marker
  if follows_bullet or (stands_alone and not is_unfinished) { return false }

  // A bullet can have more lines than its first.
  dash = Block { marker: line.marker, indent: line.indent, words: [] }
  if previous.is_sibling_of(dash) and not is_unfinished { return false }
  next = all[at + 1..].first_where(it => it.marker is not none or it.indent <= line.indent)
    else return true
  if next.may_start_with_minus() and awaits_word(line.words) { return true }
  not next.has_bullet() or (next.follows_gap and next.marker?.style != line.marker?.style)
}
