// Turns a list of words back into text, by reading each of them from the source.
import ./lexicon
import ./span { Span }
import ./words { Word, lower_at }

// A word with its text from the source.
pub data Spelled { word: Word, text: Text, follows_space: Bool }

// Each word just as the customer wrote it.
pub fn spell(source: Str, chosen: [Word]) -> List<Spelled> {
  claim result.size == chosen.size
  claim every at, it in result {
    it.word == chosen[at] and it.text == source[it.word.span.from..it.word.span.to]
  }

  List.filled_by(chosen.size, at => Spelled {
    word: chosen[at],
    text: source[chosen[at].span.from..chosen[at].span.to],
    follows_space: follows_space(chosen, at),
  })
}

// The same, but with the capitals that suit a sentence which was put together from several places.
pub fn spell_as_sentence(source: Str, chosen: [Word]) -> List<Spelled> {
  claim result.size == chosen.size
  claim every at, it in result {
    it.word == chosen[at]
      and it.text.equals_no_case_ascii(source[it.word.span.from..it.word.span.to])
  }

  spelled = spell(source, chosen)
  List.filled_by(spelled.size, at => Spelled {
    ..spelled[at],
    text: recase(spelled[at].text, chosen, at),
  })
}

pub fn plain_text(source: Str, chosen: [Word]) -> Text { join(spell(source, chosen)) }

// The text as it would be if no line were wrapped.
pub fn one_line(source: Str, chosen: [Word]) -> Text {
  claim copies(source, chosen, result)
  claim every word in chosen { word.span.from <= word.span.to }

  spelled = spell(source, chosen)
  unwrapped = List.filled_by(spelled.size, at => Spelled {
    ..spelled[at],
    follows_space: spelled[at].follows_space and not is_wrapped_inside_word(source, chosen, at),
  })

  proof flat_map_same(
    unwrapped,
    it => letters(it.text),
    chosen,
    word => letters(text_at(source, word.span)),
  )
  join(unwrapped)
}

// Spaces and capitals aside, it's the source's text at each word's place.
pub spec fn copies(source: Str, chosen: [Word], text: Str) -> Bool {
  letters(text) == chosen.flat_map(word => letters(text_at(source, word.span)))
}

// A line can end at the hyphen of "self-test". The space in "pre- and post-" is the customer's.
fn is_wrapped_inside_word(source: Str, chosen: [Word], at: Int) -> Bool {
  start = chosen.get(at - 2) else return false
  (link, rest) = (chosen[at - 1], chosen[at])
  link.lower is "-" | "/"
    and link.role != :marker
    and start.span.to == link.span.from
    and rest.role != :marker
    and rest.lower is not "and" | "or"
    and source[link.span.to..rest.span.from].has('\n')
}

pub fn sentence(source: Str, chosen: [Word]) -> Text {
  claim spells(source, chosen, result)
  claim every word in chosen { word.span.from <= word.span.to }

  spelled = spell_as_sentence(source, chosen)
  prove every at, it in spelled {
    letters(it.text) == letters(text_at(source, chosen[at].span))
  } by {
    same_letters(it.text, text_at(source, chosen[at].span))
  }

  proof flat_map_same(
    spelled,
    it => letters(it.text),
    chosen,
    word => letters(text_at(source, word.span)),
  )
  "{join(spelled)}."
}

// Spaces and capitals aside, a wording is the source's text at each word's place, and a full stop.
pub spec fn spells(source: Str, chosen: [Word], wording: Str) -> Bool {
  letters(wording) == chosen.flat_map(word => letters(text_at(source, word.span))) + ['.']
}

spec fn text_at(source: [u8], span: Span) -> [u8] {
  if span.from <= span.to <= source.size { source[span.from..span.to] } else { [] }
}

spec fn letters(text: [u8]) -> [u8] {
  text.filter(c => c != ' ').map(c => if c is 'A'..='Z' { c + 32 } else { c })
}

fn join(spelled: [Spelled]) -> Text {
  claim letters(result) == spelled.flat_map(it => letters(it.text))

  var text = ""
  for it in spelled {
    if it.follows_space { text.add(" ") }
    text.add(it.text)
  }

  text
}

proof fn same_letters(a: [u8], b: [u8]) {
  require a.equals_no_case_ascii(b)
  claim letters(a) == letters(b)

  if a.size > 0 { same_letters(a[1..], b[1..]) }
}

fn follows_space(chosen: [Word], at: Int) -> Bool {
  word = chosen[at]
  previous = chosen.get(at - 1) else return false
  if previous.role == :marker { return true }
  is_decimal_point = word.lower == "." and chosen.get(at + 1)?.span.from == word.span.to
  word.span.size() > 0
    and word.span.from != previous.span.to
    and (word.role != :separator or is_decimal_point)
}

// Only everyday words change, since the case of a name such as "errno" or "RESET" matters.
fn recase(text: Str, chosen: [Word], at: Int) -> Text {
  claim result.equals_no_case_ascii(text)

  word = chosen[at]
  is_everyday = lexicon.is_determiner(word.lower)
    or lexicon.is_pronoun(word.lower)
    or lexicon.is_verb(word.lower)
    or word.is_condition()
  is_letter = word.lower == "a" and (chosen.get(at + 1)?.role != :plain)
  if not is_everyday or is_letter or not text.is_boundary(1) { return text }
  (initial, rest) = (text[..1], text[1..])
  if at == 0 { return initial.upper_ascii() + rest }
  if word.depth > chosen[at - 1].depth or follows_cut_comma(chosen, at) {
    if rest == rest.lower_ascii() { return text.lower_ascii() }
  }

  text
}

fn follows_cut_comma(chosen: [Word], at: Int) -> Bool {
  lower_at(chosen, at - 1) == "," and chosen[at].span.from > chosen[at - 1].span.to + 2
}

// The stretches of the source that the words come from. Neighbors share a stretch.
pub fn spans(source: Str, chosen: [Word]) -> List<Span> {
  claim if chosen.all(word => word.span.from <= word.span.to) {
    marks_exactly(source, chosen, result)
  }

  var found = List<Span>()
  for done, word in chosen {
    invariant if chosen.all(it => it.span.from <= it.span.to) {
      marks_exactly(source, chosen[..done], found)
    }

    invariant found.last()?.to == chosen[..done].last()?.span.to
    invariant if chosen.all(it => it.span.from <= it.span.to) {
      every span in found { span.from <= span.to }
    }

    if edit found.last() is some(last) and is_only_space(source[last.to..word.span.from]) {
      last.to = word.span.to
    } else {
      found.push(word.span)
    }
  }

  found
}

// The stretches are in order, and each runs from a word's start to a word's end. They take in all
// of the words, and nothing else but the blanks between two of them.
pub spec fn marks_exactly(source: Str, chosen: [Word], marked: [Span]) -> Bool {
  are_in_order = every n in 1..marked.size { marked[n - 1].to <= marked[n].from }
  have_word_edges = every span in marked {
    chosen.any(word => word.span.from == span.from) and chosen.any(word => word.span.to == span.to)
  }

  have_every_word = every word in chosen {
    marked.any(span => span.from <= word.span.from and word.span.to <= span.to)
  }

  have_nothing_else = every span in marked {
    every at in span.from..span.to { is_word_or_blank(source, chosen, at) }
  }

  marked.first()?.from == chosen.first()?.span.from
    and are_in_order
    and have_word_edges
    and have_every_word
    and have_nothing_else
}

spec fn is_word_or_blank(source: Str, chosen: [Word], at: Int) -> Bool {
  any n, word in chosen {
    word.span.has(at) or (n > 0 and is_in_blank(source, chosen[n - 1].span.to, word.span.from, at))
  }
}

spec fn is_in_blank(source: Str, from: Int, to: Int, at: Int) -> Bool {
  from <= at < to
    and source.is_boundary(from)
    and source.is_boundary(to)
    and is_only_space(source[from..to])
}

fn is_only_space(text: Str) -> Bool {
  for char in text.chars {
    if not words.is_space(char) { return false }
  }

  true
}
