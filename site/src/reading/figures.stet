// Tells a figure that starts a line, as in "2.5 A", from a clause number. Inside a sentence or a
// list it's a figure unless it plainly isn't, since a number too many does less harm than one too
// few.
import ./blocks { Block, with_marker }
import ./cues { awaits_word, ends_in_word, mentions_duty, opens_sentence }
import ./lexicon
import ./lines { Line }
import ./words { Word, lower_at }
import ./headings { heads_next, is_short_heading, looks_like_heading }

// Whether what looks like a line's marker is one of its words. `previous` has the line before.
pub fn starts_line(source: Str, previous: Block, all: [Line], at: Int) -> Bool {
  line = all[at]
  marker = line.marker else return false
  is_unfinished = may_go_on(previous, all, at)
  is_wrapped = is_unfinished and line.follows_full_line
  match marker.style {
    :bullet(_) | :unmarked => false
    :clause(dots) => (is_unfinished or previous.last_word() == ":" or previous.is_unmarked())
      and not is_clause_number(source, previous, all, at, dots)
    :tag => is_wrapped and not line.after_marker()[0].is_capitalized
    :letter(_) | :roman if marker.word.lower.ends_with(")") => false
    else =>
      is_wrapped and not line.is_in_series and not (is_short_heading(line) and heads_next(all, at))
  }
}

// A heading or a list's item needs no full stop, so it takes more than that to show it's
// unfinished.
fn may_go_on(previous: Block, all: [Line], at: Int) -> Bool {
  line = all[at]
  if line.follows_gap or previous.is_finished() or previous.is_markdown_heading() { return false }

  if line.follows_full_line or awaits_word(previous.words) { return true }
  if previous.has_list_marker() {
    return line.indent > previous.indent or all.get(at + 1)?.marker?.style == previous.marker?.style
  }

  not looks_like_heading(previous) or previous.words[0].lower == "if"
}

fn is_clause_number(source: Str, previous: Block, all: [Line], at: Int, dots: Int) -> Bool {
  line = all[at]
  rest = line.after_marker()
  letters = source[rest[0].span.from..rest[0].span.to].char_list()
  may_be_unit = letters.size <= 2
  is_acronym = letters.size <= 5 and letters[1..].any(letter => letter is 'A'..='Z')
  if has_own_duty(previous, rest, may_be_unit) { return true }

  // Once a list has kept one number it keeps the next, or else that item would be lost.
  follows_figure = previous.is_unmarked() and previous.words[0].is_number()
  is_set_apart = line.follows_gap and previous.is_packed
  if follows_figure and lines.comes_after(previous.words[0].lower, line.words[0].lower) {
    return is_set_apart
  }

  if opens_sentence(rest) or cues.is_order_with_object(rest) { return true }
  is_first_item = previous.last_word() == ":"
  is_next_item = previous.marker?.style == line.marker?.style
    and not (mentions_duty(previous.words) or mentions_duty(rest))
  may_be_amount = dots == 0 or may_be_unit or (is_first_item and is_acronym)
  if line.is_in_series and (is_next_item or not may_be_amount) { return true }

  // That leaves a heading, such as "4 Safety". "4 UARTs" may just be the last item.
  if is_first_item or awaits_word(previous.words) { return false }
  if not looks_like_heading(with_marker(line)) { return false }
  may_count =
    line.words[0].lower == "1" or (dots == 0 and rest.any(word => word.lower.ends_with("s")))
  has_same_unit = follows_figure and lower_at(previous.words, 1) == rest[0].lower
  if is_set_apart or not (may_be_unit or is_acronym or may_count or has_same_unit) {
    return heads_next(all, at) or line.is_in_series
  }

  is_plainly_amount = follows_figure or may_be_unit or (is_acronym and may_count)
  heads_next(all, at) and line.is_in_series and not is_plainly_amount
}

// The "shall" of "2.5 Nm and shall log it" or of "2.5 Nm, it shall" may be the sentence's before.
fn has_own_duty(previous: Block, rest: [Word], may_be_unit: Bool) -> Bool {
  front = rest[..rest.find_where(word => lexicon.is_modal(word.lower)) else return false]
  if front.is_empty() or front.any(word => word.lower is "." | ";") { return false }
  if front.find_last_where(word => word.lower is "and" | "but") is some(link) {
    is_series = link + 1 < front.size and not lexicon.is_determiner(front[link + 1].lower)
    if may_be_unit or not is_series { return false }
  }

  is_bound = mentions_duty(previous.last_sentence()) or previous.last_word() == ":"
  is_bound or not (may_be_unit or front.any(word => word.lower == ","))
}

// Whether a marker is likely to be one, going by its style. In the middle of a sentence, only a
// bullet or a letter with a bracket is.
pub fn is_likely_marker(block: Block, is_mid_sentence: Bool = false) -> Bool {
  marker = block.marker else return false
  match marker.style {
    :bullet(_) => true
    :letter(_) | :roman => marker.word.lower.ends_with(")") or not is_mid_sentence
    :clause(0) => not is_mid_sentence and looks_like_heading(block)
    :clause(dots) => not is_mid_sentence and (dots > 1 or block.words[0].is_capitalized)
    else => not is_mid_sentence
  }
}

// Whether a line's dash isn't a bullet, but that of a "- 40 C" which goes on from the block before.
pub fn starts_with_minus(previous: Block, all: [Line], at: Int) -> Bool {
  (before, line) = (all[at - 1], all[at])
  if not line.may_start_with_minus() or not ends_in_word(before.words) { return false }
  is_unfinished = awaits_word(before.words) and not previous.is_markdown_heading()
  is_item = previous.marker is some(it) and (it.style == :unmarked or it.word.lower.ends_with(")"))
  is_set_apart =
    (looks_like_heading(previous) and not is_item) or (line.follows_gap and not line.follows_page)
  follows_bullet = before.has_bullet() and before.marker == previous.marker
  if follows_bullet or (is_set_apart and not is_unfinished) { return false }

  // A bullet can have more lines than its first.
  dash = Block { marker: line.marker, indent: line.indent, words: [] }
  if previous.is_sibling_of(dash) and not is_unfinished { return false }
  next = all[at + 1..].first_where(it => it.marker is not none or it.indent <= line.indent)
    else return true
  if next.may_start_with_minus() and awaits_word(line.words) { return true }
  not next.has_bullet() or (next.follows_gap and next.marker?.style != line.marker?.style)
}
