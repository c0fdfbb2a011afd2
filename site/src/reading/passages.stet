// A passage is the least that can be read on its own: a heading, or a sentence along with its list
// and any sentences that qualify it. A requirement never takes words from two passages.
import ./abbreviations
import ./blocks { Block }
import ./cues
import ./layout
import ./lines
import ./quotations
import ./roles
import ./span { Span }
import ./spelling
import ./words { Word, has_role, lower_at }

// `marker` is the number or the bullet that the customer gave it, if any, and `label` is its text.
pub data Passage {
  label: Text = "",
  marker: List<Word> = [],
  words: List<Word>,
  is_heading: Bool = false,
  // How many "#" signs a Markdown heading starts with.
  level: Int = 0,
}

pub fn read(source: Str) -> List<Passage> {
  var passages = List<Passage>()
  for block in layout.read(source) {
    if block.is_heading {
      passages.push(heading_of(source, block))
      continue
    }

    marker = marker_words(block)
    label = spelling.plain_text(source, marker)
    for i, sentence in sentences(block) {
      is_apart = i == 0 and block.ends_flat_list and sentence[0].role != :binding
      if edit passages.last() is some(last)
          and (block.depth > 0 or continues(last, sentence, is_apart)) {
        if i == 0 { last.words.extend(marker) }
        last.words.extend(sentence)
      } else if i == 0 {
        passages.push(Passage { label, marker, words: sentence })
      } else {
        passages.push(Passage { words: sentence })
      }

      has_or = ends_with_alternative(sentence) or (i == 0 and opens_with_or(sentence))
      if block.depth == 0 and has_or { gather_series(edit passages) }
    }
  }

  passages
}

// In Markdown, a heading's number comes after its "#" signs.
fn heading_of(source: Str, block: Block) -> Passage {
  level = block.words.find_where(word => word.lower != "#") else 0
  var title = block.words.filter(word => word.lower != "#"), marker = marker_words(block)
  text = spelling.plain_text(source, title)
  if level > 0 and marker.is_empty() and lines.heading_number(text) is some(number) {
    span = Span { from: title[0].span.from, to: title[0].span.from + number.size }
    marker = [Word { ..words.word_at(source, span), role: :marker }]
    title.retain(word => word.span.from >= span.to)
  }

  Passage {
    label: spelling.plain_text(source, marker),
    marker,
    words: title,
    is_heading: true,
    level,
  }
}

// In "(a) …; (b) …; or (c) …" with no lead-in, only the "or" shows that (a) was an alternative.
fn gather_series(edit passages: List<Passage>) {
  while passages.get(passages.size - 2) is some(earlier) and is_unfinished(earlier) {
    last = passages.remove(passages.size - 1)
    passages[passages.size - 1].words.extend(last.marker + last.words)
  }
}

fn is_unfinished(passage: Passage) -> Bool {
  last = passage.words.last() else return false
  not passage.is_heading and last.lower != "." and last.depth == 0
}

fn ends_with_alternative(all: [Word]) -> Bool {
  all.last_where(word => not (word.is_glue() or word.is_mark()))?.role == :alternative
}

fn opens_with_or(sentence: [Word]) -> Bool {
  sentence.first_where(word => not word.is_mark())?.lower is some("or" | "and/or" | "else")
}

fn marker_words(block: Block) -> List<Word> {
  marker = block.marker else return []
  [Word { ..marker.word, role: :marker, depth: block.depth, item: block.item }]
}

fn sentences(block: Block) -> List<List<Word>> {
  var found = List<List<Word>>(), from = 0
  for to in 1..=block.words.size {
    is_last = to == block.words.size
    if not is_last and (not starts_sentence(block.words, to) or runs_on(block.words, from, to)) {
      continue
    }

    sentence =
      block.words[from..to].map(word => Word { ..word, depth: block.depth, item: block.item })
    found.push(roles.assigned(sentence))
    from = to
  }

  found
}

fn starts_sentence(all: [Word], at: Int) -> Bool {
  if all[at].span.from == all[at - 1].span.to or all[at].is_in_quotation { return false }
  stop = if quotations.is_closing(all[at - 1].lower) { at - 2 } else { at - 1 }
  first = if all[at].lower is "(" | "\"" | "“" { at + 1 } else { at }
  lower_at(all, stop) is "." | "!" | "?"
    and not abbreviations.is_inside_sentence(all, stop)
    and (all.get(first)?.is_capitalized else false)
}

// An abbreviation such as "max." can end a sentence too, but only if both sides have a duty. "Etc."
// and a quotation usually do end one, unless a condition or a negation still has no duty.
fn runs_on(all: [Word], from: Int, at: Int) -> Bool {
  ends_quotation = all[at - 1].is_in_quotation
  if not (ends_quotation or abbreviations.may_be_inside_sentence(all, at - 1)) { return false }
  before = roles.assigned(all[from..at])
  if not has_role(before, :binding) {
    if not ends_quotation and all[at - 2].lower != "etc" { return true }
    is_open = has_role(before, :condition) or has_role(before, :negation)
    return is_open and not (ends_quotation and cues.opens_sentence(all[at..]))
  }

  if ends_quotation { return false }
  var end = at + 1
  while end < all.size and not starts_sentence(all, end) { end += 1 }
  not has_role(roles.assigned(all[at..end]), :binding)
}

// Whether a sentence would mislead if it were parted from the passage before it. `is_apart` says
// that it's known to be a sentence of its own, even if it has no capital.
fn continues(previous: Passage, sentence: [Word], is_apart: Bool) -> Bool {
  if previous.is_heading { return false }
  is_alternative(previous.words, sentence)
    or (not is_apart and is_rest_of(previous.words, sentence))
    or is_exception(sentence)
    or is_consequence(sentence)
}

fn is_alternative(previous: [Word], sentence: [Word]) -> Bool {
  ends_with_alternative(previous)
    or opens_with_or(sentence)
    or (previous[previous.size - 1].depth > 0 and cues.opens_with_choice(sentence))
    or sentence.any(word => word.lower is "alternatively" | "instead")
    or sentence[0].lower == "otherwise"
    or words.has_phrase_at(sentence, 0, "failing that")
}

// A page break or a list can come in the middle of a sentence.
fn is_rest_of(previous: [Word], sentence: [Word]) -> Bool {
  last = previous[previous.size - 1]
  awaits_duty =
    (previous[0].role == :condition or last.lower == ",") and not has_role(previous, :binding)
  (last.lower != "." or last.depth > 0) and (awaits_duty or cues.opens_with_small_letters(sentence))
}

// "This does not apply during boot."
fn is_exception(sentence: [Word]) -> Bool {
  refers_back =
    sentence[0].lower is "this" | "these" | "however" | "but" | "except" | "unless" | "only"
  if not refers_back { return false }
  if sentence.any(word => word.lower is "apply" | "applies" | "waived") { return true }
  not has_role(sentence, :binding)
    and (has_role(sentence, :condition) or has_role(sentence, :negation))
}

// "It shall then restart" and "In that case…" are under the condition of the sentence before.
fn is_consequence(sentence: [Word]) -> Bool {
  if lower_at(sentence, 0) is "in" | "if"
      and lower_at(sentence, 1) is "that" | "this" | "such" | "so" | "not" {
    return true
  }

  binding = words.find_role(sentence, :binding) else return false
  sentence[0].lower == "then"
    or (sentence[0].lower is "it" | "they" and lower_at(sentence, binding + 1) == "also")
    or (lower_at(sentence, binding + 1) == "then" and sentence[0].role != :condition)
}
