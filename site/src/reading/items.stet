// Finds the items that no bullet or no colon gives away. Where a list's end is unclear, an extra
// item is better than a missing one.
import ./blocks { Block, with_marker }
import ./cues { awaits_word, is_order, mentions_duty, opens_sentence }
import ./figures
import ./lexicon
import ./lines { Line }
import ./roles
import ./words { Word, lower_at }

// Whether a line with no bullet is an item. The last of `before` has the line before it.
pub fn is_unmarked_item(before: [Block], all: [Line], at: Int) -> Bool {
  (previous, line) = (before[before.size - 1], all[at])
  if line.words[0].lower == "#" { return false }

  // Either the lead-in binds, or else all of its items do.
  (binds, previous_binds) = (mentions_duty(line.words), mentions_duty(previous.words))
  if previous.last_word() == ":" { return not (binds and previous_binds) }
  if not previous.is_unmarked() {
    return previous.binds_to_these() and is_order(line.words) and not binds
  }

  // A sentence's binding word may have wrapped to a later line.
  is_new = opens_sentence(line.words) or (previous_binds and previous.is_finished())
  item_binds = binds or (is_new and line.is_full and binds_from(all, at))
  if item_binds != previous_binds or blocks.closes_list(previous, line) { return false }
  if line.follows_gap { return follows_blank(before, all, at) }
  is_new or not line.follows_full_line or not is_rest_of(previous, all, at)
}

// Whether a line goes on with the item that filled the line before.
fn is_rest_of(item: Block, all: [Line], at: Int) -> Bool {
  is_sentence = mentions_duty(item.words) or (opens_sentence(item.words) and binds_from(all, at))
  (is_sentence and not item.is_finished())
    or (all[at].words[0].is_in_lower_case() and item.words[0].is_capitalized)
    or blocks.wraps_at_abbreviation(item, all[at])
}

fn binds_from(all: [Line], at: Int) -> Bool {
  all[at..paragraph_end(all, at)].any(line => mentions_duty(line.words))
}

fn follows_blank(before: [Block], all: [Line], at: Int) -> Bool {
  (item, line) = (before[before.size - 1], all[at])
  end = paragraph_end(all, at)
  paragraph = all[at..end].flat_map(it => it.words)
  if mentions_duty(paragraph) != mentions_duty(item.words) { return false }
  if item.last_word() is ";" | "and" { return true }
  if is_order(line.words) and lexicon.is_verb(lower_at(item.words, 0)) { return true }

  // Only the items of a lead-in that binds would be missed, and never one that binds itself.
  lead_in = before.last_where(block => not block.is_unmarked()) else return false
  if roles.binding_in(lead_in.words) is none or roles.binding_in(paragraph) is not none {
    return false
  }

  is_own_lead_in = lower_at(paragraph, paragraph.size - 1) is ":" | ","
    and mentions_duty(all.get(end)?.words else [])
    and (item.last_word() != "," or lower_at(paragraph, paragraph.size - 1) == ":")
  awaits_verb = mentions_duty(lead_in.words.last_items(2))
  if is_own_lead_in or is_remark(paragraph, awaits_verb) { return false }
  if cues.is_statement(paragraph) and not cues.is_statement(item.words) { return false }

  // It takes a change of layout to tell a heading from one more item.
  is_heading = with_marker(line).looks_like_heading() and figures.heads_next(all, at)
  not (is_heading and (item.is_packed or item.last_word() == ".") and not is_order(line.words))
}

// The first line after this one that isn't wrapped from it.
fn paragraph_end(all: [Line], at: Int) -> Int {
  for end in at + 1..all.size {
    line = all[end]
    is_wrapped = line.follows_full_line or line.words[0].is_in_lower_case()
    if line.follows_gap or not is_wrapped or opens_sentence(line.words) { return end }
  }

  all.size
}

// "These apply in flight." After "shall:", so is "The pump takes a second."
fn is_remark(all: [Word], awaits_verb: Bool) -> Bool {
  first = lower_at(all, 0)
  is_no_item = first is "this" | "these" | "that" | "it" | "they" | "there" | "note" | "rationale"
    or (awaits_verb and lexicon.is_determiner(first))
  is_no_item and lower_at(all, all.size - 1) == "."
}
