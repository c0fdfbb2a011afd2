// Finds the items that no bullet or no colon gives away. Where a list's end is unclear, an extra
// item is better than a missing one.
import ./blocks { Block, with_marker }
import ./cues { awaits_word, is_order, mentions_duty, opens_sentence }
import ./figures
import ./lexicon
import ./lines { Line }
import ./roles
import ./words { Word, lower_at }

// Whether a line with no bullet is an item. The last of `before` has the line before it.
pub fn is_unmarked_item(before: [Block], all: [Line], at: Int) -> Bool {
  (previous, line) = (before[before.size - 1], all[at])
  if line.words[0].lower == "#" { return false }

  // Either the lead-in binds, or else all of its items do.
  (binds, previous_binds) = (mentions_duty(line.words), mentions_duty(previous.words))
  if previous.last_word() == ":" { return not (binds and previous_binds) }
  if not previous.is_unmarked() {
    return says_these(previous) and is_order(line.words) and not binds
  }

  // A sentence's binding word may have wrapped to a later line.
  is_new = opens_sentence(line.words) or (previous_binds and previous.is_finished())
  item_binds = binds or (is_new and line.is_full and binds_from(all, at))
  if item_binds != previous_binds or blocks.closes_list(previous, line) { return false }
  if line.follows_gap { return follows_blank(before, all, at) }
  is_new or not line.follows_full_line or not is_rest_of(previous, all, at)
}

// Whether a line goes on with the item that filled the line before.
fn is_rest_of(item: Block, all: [Line], at: Int) -> Bool {
  is_sentence = mentions_duty(item.words) or (opens_sentence(item.words) and binds_from(all, at))
  (is_sentence and not item.is_finished())
    or (all[at].words[0].is_in_lower_case() and item.words[0].is_capitalized)
    or blocks.wraps_at_abbreviation(item, all[at])
}

fn binds_from(all: [Line], at: Int) -> Bool {
  all[at..paragraph_end(all, at)].any(line => mentions_duty(line.words))
}

fn follows_blank(before: [Block], all: [Line], at: Int) -> Bool {
  (item, line) = (before[before.size - 1], all[at])
  end = paragraph_end(all, at)
  paragraph = all[at..end].flat_map(it => it.words)
  if mentions_duty(paragraph) != mentions_duty(item.words) { return false }
  if item.last_word() is ";" | "and" { return true }
  if is_order(line.words) and lexicon.is_verb(lower_at(item.words, 0)) { return true }

  // Only the items of a lead-in that binds would be missed, and never one that binds itself.
  lead_in = before.last_where(block => not block.is_unmarked()) else return false
  if binding_in(lead_in.words) is none or binding_in(paragraph) is not none { return false }
  is_own_lead_in = lower_at(paragraph, paragraph.size - 1) is ":" | ","
    and mentions_duty(all.get(end)?.words else [])
    and (item.last_word() != "," or lower_at(paragraph, paragraph.size - 1) == ":")
  awaits_verb = mentions_duty(lead_in.words.last_items(2))
  if is_own_lead_in or is_remark(paragraph, awaits_verb) { return false }
  if is_statement(paragraph) and not is_statement(item.words) { return false }

  // It takes a change of layout to tell a heading from one more item.
  is_heading = with_marker(line).looks_like_heading() and figures.heads_next(all, at)
  not (is_heading and (item.is_packed or item.last_word() == ".") and not is_order(line.words))
}

// The first line after this one that isn't wrapped from it.
fn paragraph_end(all: [Line], at: Int) -> Int {
  for end in at + 1..all.size {
    line = all[end]
    is_wrapped = line.follows_full_line or line.words[0].is_in_lower_case()
    if line.follows_gap or not is_wrapped or opens_sentence(line.words) { return end }
  }

  all.size
}

fn binding_in(sentence: [Word]) -> Int? { words.find_role(roles.assigned(sentence), :binding) }

// "These apply in flight." After "shall:", so is "The pump takes a second."
fn is_remark(all: [Word], awaits_verb: Bool) -> Bool {
  first = lower_at(all, 0)
  is_no_item = first is "this" | "these" | "that" | "it" | "they" | "there" | "note" | "rationale"
    or (awaits_verb and lexicon.is_determiner(first))
  is_no_item and lower_at(all, all.size - 1) == "."
}

// "The pump is slow." The "is" of "the time when it is hot." doesn't count.
fn is_statement(all: [Word]) -> Bool {
  end = all.find_where(word => {
    lexicon.is_plain_condition(word.lower) or word.lower is "that" | "which" | "where" | "whether"
  })

  has_verb = all[..end else all.size].any(word => {
    word.is_in_lower_case()
      and (lexicon.is_auxiliary(word.lower) or word.lower is "apply" | "applies")
  })

  has_verb and not is_order(all) and lower_at(all, all.size - 1) is "." | ":"
}

// Whether a sentence that binds leads in to a list, though it ends in a full stop.
pub fn introduces(lead_in: Block, item: Block, next: read Block?) -> Bool {
  marker = item.marker else return false
  if binding_in(lead_in.last_sentence()) is none or not lines.may_open_list(marker) { return false }
  if binding_in(item.words) is not none {
    return says_these(lead_in) and (marker.style is not :bullet(_) or lead_in.governs())
  }

  // "A. Glossary" may be a heading, and "- Priority: high" is no duty.
  may_be_heading = item.looks_like_heading()
    and marker.word.lower.ends_with(".")
    and next?.marker?.style != marker.style
  says_these(lead_in)
    or cues.is_order_with_object(item.words)
    or (marker.style is :letter(_) | :roman and not may_be_heading and not is_statement(item.words))
}

// "…shall take these actions."
fn says_these(lead_in: Block) -> Bool {
  sentence = lead_in.last_sentence()
  binding = binding_in(sentence) else return false
  lead_in.last_word() == "."
    and sentence[binding..].any(word => word.lower is "these" | "following")
}

// A bullet of another style with no indent is inside the item before only if that leads on to it.
// This is its depth otherwise.
pub fn depth_in_new_style(all: [Block], open: [Int], at: Int, leads_to_duty: Bool) -> Int? {
  (block, previous) = (all[at], try all.get(at - 1))
  is_new_style = block.marker?.style is some(:bullet(_) | :letter(_) | :roman)
    and (previous.has_list_marker() or previous.depth > 0)
    and block.indent <= previous.indent
    and not open.any(outer => all[outer].is_sibling_of(block))
  if not is_new_style or leads_on(previous) { return none }

  // It can't end a list whose later items would be left with no lead-in.
  if all[at + 1..].first_where(it => not it.is_sibling_of(block)) is some(later)
      and later.is_sibling_of(previous)
      and not (previous.binds() and later.binds()) {
    return none
  }

  if block.binds() or leads_to_duty { return open.find_last_where(outer => all[outer].binds()) }
  if previous.depth == 0 or previous.binds() or previous.points_ahead() { return none }
  if previous.is_finished() { return previous.depth }

  // One bullet makes no inner list, unless it completes the item, as "to the host" would.
  is_alone = all.get(at + 1)?.marker?.style != block.marker?.style
  first = lower_at(block.words, 0)
  completes = awaits_word(previous.words)
    or lexicon.is_verb(previous.last_word())
    or lexicon.is_preposition(first)
    or lexicon.is_plain_condition(first)
  if is_alone and not completes { previous.depth } else { none }
}

// "Log:", "ensure that" and "when hot"
fn leads_on(item: Block) -> Bool {
  is_condition = roles.assigned(item.words).first()?.role == :condition
    and not (item.binds() or item.is_finished())
  is_condition or item.last_word() is ":" | "that"
}
