// Finds the items that no bullet gives away, and the line that comes after a list. Where a list's
// end is unclear, an extra item is better than a missing one.
import ./blocks { Block, with_marker }
import ./cues { awaits_word, is_order, mentions_duty, opens_sentence }
import ./headings { heads_next, looks_like_heading }
import ./lexicon
import ./lines { Line, Style }
import ./roles
import ./words { Word, lower_at }
import ./wrapping

// Whether a line with no bullet is an item. The last of `before` has the line before it.
pub fn is_unmarked_item(before: [Block], all: [Line], at: Int) -> Bool {
  (previous, line) = (before[before.size - 1], all[at])
  if line.words[0].lower == "#" { return false }

  // Either the lead-in binds, or else all of its items do.
  (binds, previous_binds) = (mentions_duty(line.words), mentions_duty(previous.words))
  if previous.last_word() == ":" { return not (binds and previous_binds) }
  if not previous.is_unmarked() {
    return previous.binds_to_these() and is_order(line.words) and not binds
  }

  // A sentence's binding word may have wrapped to a later line.
  is_new = opens_sentence(line.words) or (previous_binds and previous.is_finished())
  item_binds = binds or (is_new and line.is_full and binds_from(all, at))
  if item_binds != previous_binds or wrapping.closes_list(previous, line) { return false }
  if line.follows_gap { return follows_blank(before, all, at) }
  is_new or not line.follows_full_line or not is_rest_of(previous, all, at)
}

// Whether a line goes on with the item that filled the line before.
fn is_rest_of(item: Block, all: [Line], at: Int) -> Bool {
  is_sentence = mentions_duty(item.words) or (opens_sentence(item.words) and binds_from(all, at))
  (is_sentence and not item.is_finished())
    or (all[at].words[0].is_in_lower_case() and item.words[0].is_capitalized)
    or wrapping.wraps_at_abbreviation(item, all[at])
}

fn binds_from(all: [Line], at: Int) -> Bool {
  all[at..paragraph_end(all, at)].any(line => mentions_duty(line.words))
}

fn follows_blank(before: [Block], all: [Line], at: Int) -> Bool {
  (item, line) = (before[before.size - 1], all[at])
  end = paragraph_end(all, at)
  paragraph = all[at..end].flat_map(it => it.words)
  if mentions_duty(paragraph) != mentions_duty(item.words) { return false }
  if item.last_word() is ";" | "and" { return true }
  if is_order(line.words) and lexicon.is_verb(lower_at(item.words, 0)) { return true }

  // Only the items of a lead-in that binds would be missed, and never one that binds itself.
  lead_in = before.last_where(block => not block.is_unmarked()) else return false
  if roles.binding_in(lead_in.words) is none or roles.binding_in(paragraph) is not none {
    return false
  }

  is_own_lead_in = lower_at(paragraph, paragraph.size - 1) is ":" | ","
    and mentions_duty(all.get(end)?.words else [])
    and (item.last_word() != "," or lower_at(paragraph, paragraph.size - 1) == ":")
  awaits_verb = mentions_duty(lead_in.words.last_items(2))
  if is_own_lead_in or is_remark(paragraph, awaits_verb) { return false }
  if cues.is_statement(paragraph) and not cues.is_statement(item.words) { return false }

  // It takes a change of layout to tell a heading from one more item.
  is_heading = looks_like_heading(with_marker(line)) and heads_next(all, at)
  not (is_heading and (item.is_packed or item.last_word() == ".") and not is_order(line.words))
}

// The first line after this one that isn't wrapped from it.
fn paragraph_end(all: [Line], at: Int) -> Int {
  for end in at + 1..all.size {
    line = all[end]
    is_wrapped = line.follows_full_line or line.words[0].is_in_lower_case()
    if line.follows_gap or not is_wrapped or opens_sentence(line.words) { return end }
  }

  all.size
}

// "These apply in flight." After "shall:", so is "The pump takes a second."
fn is_remark(all: [Word], awaits_verb: Bool) -> Bool {
  first = lower_at(all, 0)
  is_no_item = first is "this" | "these" | "that" | "it" | "they" | "there" | "note" | "rationale"
    or (awaits_verb and lexicon.is_determiner(first))
  is_no_item and lower_at(all, all.size - 1) == "."
}

// An "or", a choice or a condition at the margin after a list is about all of it, unless the last
// item may have wrapped.
pub fn follows_list(item: Block, line: Line, next: read Line?) -> Bool {
  style = item.marker?.style else return false
  first = line.words.first_where(word => not word.is_mark()) else return false
  is_at_margin = line.marker is none and line.indent <= item.indent
  if not is_at_margin or line.follows_long_line or may_be_item(next, style) { return false }

  if first.lower is "or" | "and/or" { return not is_lone_conjunction(line) }
  if first.is_capitalized and cues.opens_with_choice(line.words) {
    return line.words.last()?.lower == "." and next?.marker is none
  }

  // With no bullets, "if hot, stop the fan" is just another item.
  has_duty =
    mentions_duty(line.words) or (style == :unmarked and line.words.any(word => word.lower == ","))
  lexicon.is_plain_condition(first.lower) and not first.is_capitalized and not has_duty
}

// Whether a line may go on with a list in this style, or with one that it's inside.
fn may_be_item(line: read Line?, style: Style) -> Bool {
  it = line else return false
  marker = it.marker else return style == :unmarked and not it.follows_gap
  marker.style == style or marker.style is :bullet(_) | :letter(_) | :roman
}

// An "or" often has a line to itself, between two items.
pub fn is_lone_conjunction(line: Line) -> Bool {
  spoken = line.words.filter(word => not word.is_mark() and word.lower is not "," | ";" | ":")
  spoken.size == 1 and spoken[0].lower is "or" | "and" | "and/or"
}
