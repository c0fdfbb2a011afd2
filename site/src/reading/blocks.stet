// Gathers lines into headings, paragraphs and list items, and works out how the lists nest.
import ./cues { awaits_word, ends_in_word, is_order, mentions_duty, opens_sentence }
import ./abbreviations
import ./figures
import ./items
import ./lexicon
import ./lines { Line, Marker, Style }
import ./quotations
import ./roles
import ./span { Span }
import ./words { Word, lower_at }
import ./nesting

pub data Block {
  marker: Marker?,
  indent: Int,
  words: List<Word>,
  is_heading: Bool = false,
  // How many lists it's inside. A numbered paragraph with no lead-in is inside none.
  depth: Int = 0,
  // If it's in a list, its own position and those of the blocks that are nested in it.
  item: Span = Span { from: 0, to: 0 },
  // Whether it's a bullet that ends the list or the item before, though no indent shows that.
  ends_flat_list: Bool = false,
  // Whether it's an item with no bullet, and with no blank line between it and the item before.
  is_packed: Bool = false,
}

const longest_heading = 10

pub fn read(source: Str) -> List<Block> {
  var blocks = List<Block>()
  var all = lines.read(source)
  quotations.mark(edit all)
  for at in 1..all.size {
    if all[at].follows_page and spans_page(all[at - 1], all[at]) { all[at].follows_gap = false }
  }

  for at in 0..all.size {
    if blocks.last() is some(last) and figures.starts_line(source, last, all, at) {
      all[at].marker = none
    }

    line = all[at]
    if edit blocks.last() is some(last)
        and (line.words[0].is_quoted or starts_with_minus(last, all, at)) {
      last.words.extend(line.words)
    } else if follows_list(blocks.last(), line, all.get(at + 1)) {
      blocks.push(Block { marker: none, indent: line.indent, words: line.words })
    } else if start_block(blocks, all, at) is some(block) {
      blocks.push(block)
    } else {
      blocks[blocks.size - 1].words.extend(line.words)
    }
  }

  nesting.nest(edit blocks)
  var follows_item = false
  for edit block in blocks {
    is_choice = follows_item and block.marker is none and cues.opens_with_choice(block.words)
    block.is_heading = block.depth == 0 and block.looks_like_heading() and not is_choice
    follows_item = block.depth > 0
  }

  blocks
}

// Whether a sentence goes on over a page break, so that the blank lines around that mean nothing.
fn spans_page(before: Line, line: Line) -> Bool {
  if line.marker is none and not line.words[0].is_capitalized { return true }
  last = lower_at(before.words, before.words.size - 1)
  if awaits_word(before.words) or last is "," | "and" | "but" { return true }
  marked = with_marker(line)
  may_be_heading = with_marker(before).looks_like_heading()
  if may_be_heading and line.marker is none and is_wrapped(with_marker(before), line) {
    return true
  }

  line.follows_long_line
    and ends_in_word(before.words)
    and not (marked.has_likely_marker(false) or marked.looks_like_heading())
    and not (line.words[0].is_capitalized and mentions_duty(line.words))
}

pub fn with_marker(line: Line) -> Block {
  Block { marker: line.marker, indent: line.indent, words: line.after_marker() }
}

// Whether a line's dash isn't a bullet, but that of a "- 40 C" which goes on from the block before.
fn starts_with_minus(previous: Block, all: [Line], at: Int) -> Bool {
  (before, line) = (all[at - 1], all[at])
  if not line.may_start_with_minus() or not ends_in_word(before.words) { return false }
  is_unfinished = awaits_word(before.words) and not previous.is_markdown_heading()
  is_item = previous.marker is some(it) and (it.style == :unmarked or it.word.lower.ends_with(")"))
  is_set_apart =
    (previous.looks_like_heading() and not is_item) or (line.follows_gap and not line.follows_page)
  follows_bullet = before.has_bullet() and before.marker == previous.marker
  if follows_bullet or (is_set_apart and not is_unfinished) { return false }

  // A bullet can have more lines than its first.
  dash = Block { marker: line.marker, indent: line.indent, words: [] }
  if previous.is_sibling_of(dash) and not is_unfinished { return false }
  next = all[at + 1..].first_where(it => it.marker is not none or it.indent <= line.indent)
    else return true
  if next.may_start_with_minus() and awaits_word(line.words) { return true }
  not next.has_bullet() or (next.follows_gap and next.marker?.style != line.marker?.style)
}

// An "or", a choice or a condition at the margin after a list is about all of it, unless the last
// item may have wrapped.
fn follows_list(before: read Block?, line: Line, next: read Line?) -> Bool {
  item = before else return false
  style = item.marker?.style else return false
  first = line.words.first_where(word => not word.is_mark()) else return false
  is_at_margin = line.marker is none and line.indent <= item.indent
  if not is_at_margin or line.follows_long_line or may_be_item(next, style) { return false }

  if first.lower is "or" | "and/or" { return not is_lone_conjunction(line) }
  if first.is_capitalized and cues.opens_with_choice(line.words) {
    return line.words.last()?.lower == "." and next?.marker is none
  }

  // With no bullets, "if hot, stop the fan" is just another item.
  has_duty =
    mentions_duty(line.words) or (style == :unmarked and line.words.any(word => word.lower == ","))
  lexicon.is_plain_condition(first.lower) and not first.is_capitalized and not has_duty
}

// Whether a line may go on with a list in this style, or with one that it's inside.
fn may_be_item(line: read Line?, style: Style) -> Bool {
  it = line else return false
  marker = it.marker else return style == :unmarked and not it.follows_gap
  marker.style == style or marker.style is :bullet(_) | :letter(_) | :roman
}

// The block that a line starts, or none if it goes on from the one before.
fn start_block(before: [Block], all: [Line], at: Int) -> Block? {
  line = all[at]
  paragraph = Block { marker: none, indent: line.indent, words: line.words }
  marked = with_marker(line)
  previous = before.last()
    else return if marked.has_likely_marker(false) { marked } else { paragraph }

  if is_lone_conjunction(line) { return none }
  is_mid_sentence = is_in_mid_sentence(previous, line)
  if marked.has_likely_marker(is_mid_sentence) { return marked }
  if not is_mid_sentence and items.is_unmarked_item(before, all, at) {
    from = line.words[0].span.from
    nothing = Word { span: Span { from, to: from }, lower: "" }
    marker = Marker { word: nothing, style: :unmarked }
    return Block { ..paragraph, marker, is_packed: previous.is_unmarked() and not line.follows_gap }
  }

  if goes_on(previous, line) { none } else { paragraph }
}

// An "or" often has a line to itself, between two items.
fn is_lone_conjunction(line: Line) -> Bool {
  spoken = line.words.filter(word => not word.is_mark() and word.lower is not "," | ";" | ":")
  spoken.size == 1 and spoken[0].lower is "or" | "and" | "and/or"
}

fn Block.has_likely_marker(self, is_mid_sentence: Bool) -> Bool {
  marker = @marker else return false
  match marker.style {
    :bullet(_) => true
    :letter(_) | :roman => marker.word.lower.ends_with(")") or not is_mid_sentence
    :clause(0) => not is_mid_sentence and @looks_like_heading()
    :clause(dots) => not is_mid_sentence and (dots > 1 or @words[0].is_capitalized)
    else => not is_mid_sentence
  }
}

// Whether the block before plainly breaks off, so that a line's "2." or "B." is no marker.
fn is_in_mid_sentence(previous: Block, line: Line) -> Bool {
  if line.follows_gap or previous.is_markdown_heading() { return false }
  previous.ends_in_mid_phrase()
    or (line.follows_long_line and previous.last_word() is not "." | ":" | ";" | "," | "and" | "or")
}

// "…less than" and "…shall obey section" go on, however short their lines are.
fn Block.ends_in_mid_phrase(self) -> Bool {
  @ends_in_article() or @last_word() is "of" | "to" | "than" | "section" | "clause"
}

// The "A" of "2.5 A" is a unit.
fn Block.ends_in_article(self) -> Bool {
  is_unit =
    @words.get(@words.size - 2)?.is_number() == true and @words.last()?.is_capitalized == true
  lexicon.is_article(@last_word()) and not is_unit
}

fn goes_on(previous: Block, line: Line) -> Bool {
  first = line.words[0]
  if line.follows_gap or first.lower == "#" or previous.is_markdown_heading() { return false }
  if first.is_capitalized and previous.looks_like_heading() { return is_wrapped(previous, line) }
  if previous.marker is not none and line.indent > previous.indent { return true }
  if previous.marker is not none and closes_list(previous, line) { return false }
  if not first.is_capitalized { return true }
  if is_next_duty(previous, line) { return false }
  is_amount = previous.is_unmarked() and previous.words[0].is_number()
  if is_amount and not (line.follows_full_line or awaits_word(previous.words)) { return false }
  is_new = first.lower == "the" and (opens_sentence(line.words) or not line.follows_full_line)
  if previous.last_word() == "." { return wraps_at_abbreviation(previous, line) }
  not is_new or previous.last_word() == ","
}

// If it's unclear, the lines are joined, and the sentence can still be found to end there.
pub fn wraps_at_abbreviation(previous: Block, line: Line) -> Bool {
  end = previous.words.last_items(4)
  all = end.list() + line.words
  abbreviations.is_inside_sentence(all, end.size - 1)
    or (line.follows_full_line
      and not is_short_heading(line)
      and abbreviations.may_be_inside_sentence(all, end.size - 1))
}

fn is_short_heading(line: Line) -> Bool {
  not line.is_full and with_marker(line).looks_like_heading()
}

// A long line that looks like a heading may be the start of a sentence, whose words mustn't be
// lost. It's only taken for a heading if it has a chapter's number, or something new plainly
// follows it.
fn is_wrapped(start: Block, line: Line) -> Bool {
  if opens_sentence(line.words) { return false }
  if not line.follows_full_line { return start.marker is none and start.words[0].is_number() }
  match start.marker?.style {
    some(:clause(0)) => opens_sentence(start.words) and not is_short_heading(line)
    none | some(:clause(_)) => not is_short_heading(line)
    else => true
  }
}

// Cells of a spreadsheet often have no full stops. In text that's all capitals, there's no telling.
fn is_next_duty(previous: Block, line: Line) -> Bool {
  first = line.words[0].lower[..]
  may_open =
    lexicon.is_plain_condition(first) or lexicon.is_pronoun(first) or lexicon.is_determiner(first)
  awaits_more = previous.last_word() is "," | "and" | "or" | "but" | "that" | "then"
    or lexicon.is_plain_condition(previous.last_word())
    or previous.ends_in_mid_phrase()
    or (lexicon.is_plain_condition(lower_at(previous.words, 0))
      and previous.words.all(word => word.lower != ","))
  may_open
    and first != "a"
    and line.words.get(1)?.is_capitalized == false
    and mentions_duty(line.words)
    and mentions_duty(previous.words)
    and not awaits_more
}

// Words at the margin after a list are about all of it, and not just its last item.
pub fn closes_list(item: Block, line: Line) -> Bool {
  if line.words[0].lower is "unless" | "except" | "provided" | "then" | "whichever" { return true }

  // A line can wrap after a comma too, and a name or a figure would be left on its own.
  is_wrapped_name = line.follows_full_line
    and not (line.words[0].is_in_lower_case() or opens_sentence(line.words))
    and (mentions_duty(item.words) or not mentions_duty(line.words))
  item.last_word() is "," | ";" and not item.is_unmarked() and not is_wrapped_name
}

pub fn Block.last_word(self) -> Str { lower_at(@words, @words.size - 1) }

pub fn Block.last_sentence(self) -> [Word] {
  stop = @words[..max(@words.size - 1, 0)].find_last_where(word => word.lower == ".")
  @words[(stop else -1) + 1..]
}

// An item can end in "; and".
pub fn Block.is_finished(self) -> Bool {
  end = @words.find_last_where(
    word => word.lower is not "and" | "or" and not quotations.is_closing(word.lower)
  ) else return false
  @words[end].lower is "." | ":" | ";" | "!" | "?"
    and not abbreviations.is_inside_sentence(@words, end)
}

pub fn Block.has_list_marker(self) -> Bool {
  @marker?.style is some(:bullet(_) | :letter(_) | :roman | :number(_))
}

pub fn Block.is_markdown_heading(self) -> Bool { lower_at(@words, 0) == "#" }

pub fn Block.is_unmarked(self) -> Bool { @marker?.style == :unmarked }

pub fn Block.looks_like_heading(self) -> Bool {
  first = @words.first() else return false
  if mentions_duty(@words) { return false }
  if first.lower == "#" { return true }
  if @marker?.style is some(:bullet(_)) { return false }
  if @marker is none and first.lower is "if" | "when" | "while" | "unless" | "or" { return false }
  is_amount = first.is_number() and @words.size > 1 and cues.opens_with_unit(@words[1..])
  (first.is_capitalized or (is_amount and @words[1].is_capitalized))
    and @words.size <= longest_heading
    and @last_word() is not "." | ":" | ";" | "," | "the" | "a" | "an" | "of" | "or" | "and"
}

// "…shall take these actions."
pub fn Block.binds_to_these(self) -> Bool {
  sentence = @last_sentence()
  binding = roles.binding_in(sentence) else return false
  @last_word() == "." and sentence[binding..].any(word => word.lower is "these" | "following")
}

// "…the following apply."
pub fn Block.points_ahead(self) -> Bool {
  @words.any(word => word.lower is "following" | "follows" | "below")
}

pub fn Block.is_sibling_of(self, other: Block) -> Bool {
  @marker?.style == other.marker?.style and (@indent - other.indent).abs() < 2
}

// The "must" of "log the tasks that must wait" isn't the block's own.
pub fn Block.binds(self) -> Bool {
  not is_order(@words) and roles.main_binding(roles.assigned(@words)) is not none
}

pub fn Block.governs(self) -> Bool {
  any at, word in roles.assigned(@words) {
    word.governs() or (word.lower is "one" | "any" and lower_at(@words, at + 1) == "of")
  }
}
