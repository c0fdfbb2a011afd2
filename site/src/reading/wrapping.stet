// Tells whether a line goes on from the block before it. In these comments, a "/" is a line break.
import ./abbreviations
import ./blocks { Block, with_marker }
import ./cues { awaits_word, ends_in_word, mentions_duty, opens_sentence }
import ./figures
import ./headings { is_short_heading, looks_like_heading }
import ./lexicon
import ./lines { Line }
import ./words { lower_at }

// Whether a line that starts no item is the rest of the block before.
pub fn goes_on(previous: Block, line: Line) -> Bool {
  first = line.words[0]
  if line.follows_gap or first.lower == "#" or previous.is_markdown_heading() { return false }
  if first.is_capitalized and looks_like_heading(previous) {
    return starts_sentence(previous, line)
  }

  // After an item or a numbered clause, an indented line is its own, and one at the margin may not
  // be.
  if previous.marker is not none {
    if line.indent > previous.indent { return true }
    if closes_list(previous, line) { return false }
  }

  not first.is_capitalized or goes_on_at_capital(previous, line)
}

// A capital is taken for a name's, as in "…shall tell the / Host Monitor", unless something shows
// that the block before has ended.
fn goes_on_at_capital(previous: Block, line: Line) -> Bool {
  if is_next_duty(previous, line) or ends_with_amount(previous, line) { return false }
  match previous.last_word() {
    "." => wraps_at_abbreviation(previous, line)
    "," => true
    else => not opens_with_new_the(line)
  }
}

// "It shall run / If cold, it shall heat". Cells of a spreadsheet often have no full stops. In text
// that's all capitals, there's no telling.
fn is_next_duty(previous: Block, line: Line) -> Bool {
  first = line.words[0].lower[..]
  may_open =
    lexicon.is_plain_condition(first) or lexicon.is_pronoun(first) or lexicon.is_determiner(first)
  awaits_more = previous.last_word() is "," | "and" | "or" | "but" | "that" | "then"
    or lexicon.is_plain_condition(previous.last_word())
    or ends_in_mid_phrase(previous)
    or (lexicon.is_plain_condition(lower_at(previous.words, 0))
      and previous.words.all(word => word.lower != ","))
  may_open
    and first != "a"
    and line.words.get(1)?.is_capitalized == false
    and mentions_duty(line.words)
    and mentions_duty(previous.words)
    and not awaits_more
}

// "100 Mbps / Tasks shall wait." An item that's a figure with no bullet is seldom more than a line.
fn ends_with_amount(item: Block, line: Line) -> Bool {
  item.is_amount() and not (line.follows_full_line or awaits_word(item.words))
}

// "…the bus / The fan runs." In text that's all capitals, a full line can wrap before any "THE".
fn opens_with_new_the(line: Line) -> Bool {
  line.words[0].lower == "the" and (opens_sentence(line.words) or not line.follows_full_line)
}

// Whether what looks like a heading is the start of a sentence, whose words mustn't be lost, as in
// "No partition other than the Health Monitoring / Partition shall…". If it fills its line, it's
// only a heading if it has a chapter's number, or something new plainly follows it.
fn starts_sentence(start: Block, line: Line) -> Bool {
  if opens_sentence(line.words) { return false }
  if not line.follows_full_line { return start.marker is none and start.words[0].is_number() }
  match start.marker?.style {
    some(:clause(0)) => opens_sentence(start.words) and not is_short_heading(line)
    none | some(:clause(_)) => not is_short_heading(line)
    else => true
  }
}

// "No Aux. / Pump shall run." If it's unclear, the lines are joined, and the sentence can still be
// found to end there.
pub fn wraps_at_abbreviation(previous: Block, line: Line) -> Bool {
  end = previous.words.last_items(4)
  all = end.list() + line.words
  abbreviations.is_inside_sentence(all, end.size - 1)
    or (line.follows_full_line
      and not is_short_heading(line)
      and abbreviations.may_be_inside_sentence(all, end.size - 1))
}

// Words at the margin after a list are about all of it, and not just its last item.
pub fn closes_list(item: Block, line: Line) -> Bool {
  if line.words[0].lower is "unless" | "except" | "provided" | "then" | "whichever" { return true }

  // A line can wrap after a comma too, and a name or a figure would be left on its own.
  is_wrapped_name = line.follows_full_line
    and not (line.words[0].is_in_lower_case() or opens_sentence(line.words))
    and (mentions_duty(item.words) or not mentions_duty(line.words))
  item.last_word() is "," | ";" and not item.is_unmarked() and not is_wrapped_name
}

// Whether the block before plainly breaks off, so that a line's "2." or "B." is no marker.
pub fn is_in_mid_sentence(previous: Block, line: Line) -> Bool {
  if line.follows_gap or previous.is_markdown_heading() { return false }
  ends_in_mid_phrase(previous)
    or (line.follows_long_line and previous.last_word() is not "." | ":" | ";" | "," | "and" | "or")
}

// "…less than" and "…shall obey section" go on, however short their lines are. The "A" of "2.5 A"
// is a unit, and no article.
fn ends_in_mid_phrase(block: Block) -> Bool {
  (all, last) = (block.words[..], block.last_word())
  is_unit = all.get(all.size - 2)?.is_number() == true and all.last()?.is_capitalized == true
  (lexicon.is_article(last) and not is_unit) or last is "of" | "to" | "than" | "section" | "clause"
}

// Whether a sentence goes on over a page break, so that the blank lines around that mean nothing.
pub fn spans_page(before: Line, line: Line) -> Bool {
  if line.marker is none and not line.words[0].is_capitalized { return true }
  last = lower_at(before.words, before.words.size - 1)
  if awaits_word(before.words) or last is "," | "and" | "but" { return true }
  marked = with_marker(line)
  may_be_heading = looks_like_heading(with_marker(before))
  if may_be_heading and line.marker is none and starts_sentence(with_marker(before), line) {
    return true
  }

  line.follows_long_line
    and ends_in_word(before.words)
    and not (figures.is_likely_marker(marked) or looks_like_heading(marked))
    and not (line.words[0].is_capitalized and mentions_duty(line.words))
}
