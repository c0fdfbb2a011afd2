// Works out how many lists each block is inside, from the markers, the indents and the lead-ins.
import ./blocks { Block }
import ./cues { awaits_word }
import ./headings { looks_like_heading }
import ./lexicon
import ./lines
import ./roles
import ./words { lower_at }

pub fn nest(edit blocks: [Block]) {
  bonds = bonds_of_bullets(blocks)

  // The latest block at each depth, from the lead-in down.
  var open = List<Int>()
  for at in 0..blocks.size {
    // Two kinds of bullet end a list though they look as if they were inside it.
    ended = flat_list_ended_by(blocks, bonds, open, at)
      else depth_in_new_style(blocks, open, at, bonds[at] == :leads_to_duty)
    depth = ended else depth_of(blocks, open, at)
    (blocks[at].depth, blocks[at].ends_flat_list) = (depth, ended is not none)
    open.truncate(depth)
    open.push(at)
    if depth > 0 { blocks[at].item.from = at }
    for outer in open[1..] { blocks[outer].item.to = at + 1 }
  }
}

// The depth of a block that's where it seems to be.
fn depth_of(blocks: [Block], open: [Int], at: Int) -> Int {
  block = blocks[at]
  style = block.marker?.style else return 0
  previous = blocks.get(at - 1) else return 0
  sibling = open.find_last_where(other => blocks[other].is_sibling_of(block))
  if previous.last_word() == ":" and (sibling is none or style is :bullet(_) | :unmarked) {
    return open.size
  }

  if sibling is some(depth) { return depth }
  if sets_condition_for(previous, block) { return open.size }
  if style is :clause(_) | :tag { return 0 }
  if previous.depth == 0 {
    opens_list = leads_in(previous) or introduces(previous, block, blocks.get(at + 1))
    return if opens_list { 1 } else { 0 }
  }

  if block.indent > previous.indent or style is not :number(_) { open.size } else { 0 }
}

// "3.1 If it is hot, the following apply." governs 3.1.1, as it would with a colon.
fn sets_condition_for(lead_in: Block, clause: Block) -> Bool {
  (some(:clause(outer)), some(:clause(inner))) =
    (lead_in.marker?.style, clause.marker?.style) else return false
  inner > outer
    and lead_in.points_ahead()
    and lexicon.is_plain_condition(lower_at(lead_in.words, 0))
    and not looks_like_heading(lead_in)
}

// "The unit shall support" and "The following apply."
fn leads_in(paragraph: Block) -> Bool {
  not looks_like_heading(paragraph) and (paragraph.last_word() != "." or paragraph.points_ahead())
}

// Whether a sentence that binds leads in to a list, though it ends in a full stop.
fn introduces(lead_in: Block, item: Block, next: read Block?) -> Bool {
  marker = item.marker else return false
  if roles.binding_in(lead_in.last_sentence()) is none or not lines.may_open_list(marker) {
    return false
  }

  if roles.binding_in(item.words) is not none {
    return lead_in.binds_to_these() and (marker.style is not :bullet(_) or lead_in.governs())
  }

  // "A. Glossary" may be a heading, and "- Priority: high" is no duty.
  may_be_heading = looks_like_heading(item)
    and marker.word.lower.ends_with(".")
    and next?.marker?.style != marker.style
  lead_in.binds_to_these()
    or cues.is_order_with_object(item.words)
    or (marker.style is :letter(_) | :roman
      and not may_be_heading
      and not cues.is_statement(item.words))
}

// A list whose lead-in is a bullet just like its items has no other sign of where it ends. If the
// lead-in binds, it ends before a bullet that does too. This is the depth of that lead-in.
fn flat_list_ended_by(blocks: [Block], bonds: [Bond], open: [Int], at: Int) -> Int? {
  block = blocks[at]
  if bonds[at] == :free { return none }
  for depth, outer in open {
    (lead_in, first) = (blocks[outer], blocks[outer + 1])
    if bonds[outer] != :binds or lead_in.last_word() != ":" { continue }
    if not (lead_in.is_sibling_of(block) and first.is_sibling_of(block)) { continue }

    // The items of "If hot, these shall hold:" all bind, and mustn't lose the condition.
    if bonds[outer + 1] == :free or not lead_in.governs() { return depth }
  }

  none
}

// A bullet such as "When hot:" doesn't bind, but goes with the next if that does.
type Bond = free | binds | leads_to_duty

fn bonds_of_bullets(blocks: [Block]) -> List<Bond> {
  var bonds = List.filled(blocks.size, Bond.free)
  for at, block in reverse blocks {
    if block.marker?.style is not some(:bullet(_)) { continue }
    if block.binds() {
      bonds[at] = :binds
    } else if block.last_word() == ":" and bonds.get(at + 1) is some(:binds | :leads_to_duty) {
      bonds[at] = :leads_to_duty
    }
  }

  bonds
}

// A bullet of another style with no indent is inside the item before only if that leads on to it.
// This is its depth otherwise.
fn depth_in_new_style(all: [Block], open: [Int], at: Int, leads_to_duty: Bool) -> Int? {
  (block, previous) = (all[at], try all.get(at - 1))
  is_new_style = block.marker?.style is some(:bullet(_) | :letter(_) | :roman)
    and (previous.has_list_marker() or previous.depth > 0)
    and block.indent <= previous.indent
    and not open.any(outer => all[outer].is_sibling_of(block))
  if not is_new_style or leads_on(previous) { return none }

  // It can't end a list whose later items would be left with no lead-in.
  if all[at + 1..].first_where(it => not it.is_sibling_of(block)) is some(later)
      and later.is_sibling_of(previous)
      and not (previous.binds() and later.binds()) {
    return none
  }

  if block.binds() or leads_to_duty { return open.find_last_where(outer => all[outer].binds()) }
  if previous.depth == 0 or previous.binds() or previous.points_ahead() { return none }
  if previous.is_finished() { return previous.depth }

  // One bullet makes no inner list, unless it completes the item, as "to the host" would.
  is_alone = all.get(at + 1)?.marker?.style != block.marker?.style
  first = lower_at(block.words, 0)
  completes = awaits_word(previous.words)
    or lexicon.is_verb(previous.last_word())
    or lexicon.is_preposition(first)
    or lexicon.is_plain_condition(first)
  if is_alone and not completes { previous.depth } else { none }
}

// "Log:", "ensure that" and "when hot"
fn leads_on(item: Block) -> Bool {
  is_condition = roles.assigned(item.words).first()?.role == :condition
    and not (item.binds() or item.is_finished())
  is_condition or item.last_word() is ":" | "that"
}
