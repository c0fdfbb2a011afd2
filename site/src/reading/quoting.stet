// Turns a list of words back into text, by reading each of them from the source.
import ./lexicon
import ./span { Span }
import ./words { Word, lower_at }

pub data Quoted { word: Word, text: Text, follows_space: Bool }

// Each word just as the customer wrote it.
pub fn quote(source: Str, chosen: [Word]) -> List<Quoted> {
  claim result.size == chosen.size
  claim every at, it in result {
    it.word == chosen[at] and it.text == source[it.word.span.from..it.word.span.to]
  }

  List.filled_by(chosen.size, at => Quoted {
    word: chosen[at],
    text: source[chosen[at].span.from..chosen[at].span.to],
    follows_space: follows_space(chosen, at),
  })
}

// The same, but with the capitals that suit a sentence which was put together from several places.
pub fn quote_as_sentence(source: Str, chosen: [Word]) -> List<Quoted> {
  claim result.size == chosen.size
  claim every at, it in result {
    it.word == chosen[at]
      and it.text.equals_no_case_ascii(source[it.word.span.from..it.word.span.to])
  }

  quoted = quote(source, chosen)
  List.filled_by(quoted.size, at => Quoted {
    ..quoted[at],
    text: recase(quoted[at].text, chosen, at),
  })
}

pub fn plain_text(source: Str, chosen: [Word]) -> Text { join(quote(source, chosen)) }

pub fn sentence(source: Str, chosen: [Word]) -> Text {
  "{join(quote_as_sentence(source, chosen))}."
}

fn join(quoted: [Quoted]) -> Text {
  quoted.map(it => if it.follows_space { " {it.text}" } else { it.text }).join("")
}

fn follows_space(chosen: [Word], at: Int) -> Bool {
  word = chosen[at]
  previous = chosen.get(at - 1) else return false
  if previous.role == :marker { return true }
  is_decimal_point = word.lower == "." and chosen.get(at + 1)?.span.from == word.span.to
  word.span.size() > 0
    and word.span.from != previous.span.to
    and (word.role != :separator or is_decimal_point)
}

// Only everyday words change, since the case of a name such as "errno" or "RESET" matters.
fn recase(text: Str, chosen: [Word], at: Int) -> Text {
  claim result.equals_no_case_ascii(text)

  word = chosen[at]
  is_everyday = lexicon.is_determiner(word.lower)
    or lexicon.is_pronoun(word.lower)
    or lexicon.is_verb(word.lower)
    or word.is_condition()
  is_letter = word.lower == "a" and (chosen.get(at + 1)?.role != :plain)
  if not is_everyday or is_letter or not text.is_boundary(1) { return text }
  (initial, rest) = (text[..1], text[1..])
  if at == 0 { return initial.upper_ascii() + rest }
  if word.depth > chosen[at - 1].depth or follows_cut_comma(chosen, at) {
    if rest == rest.lower_ascii() { return text.lower_ascii() }
  }

  text
}

fn follows_cut_comma(chosen: [Word], at: Int) -> Bool {
  lower_at(chosen, at - 1) == "," and chosen[at].span.from > chosen[at - 1].span.to + 2
}

// The stretches of the source that the words come from. Neighbors share a stretch.
pub fn spans(source: Str, chosen: [Word]) -> List<Span> {
  var found = List<Span>()
  for word in chosen {
    if edit found.last() is some(last) and is_only_space(source[last.to..word.span.from]) {
      last.to = word.span.to
    } else {
      found.push(word.span)
    }
  }

  found
}

fn is_only_space(text: Str) -> Bool {
  for char in text.chars {
    if not words.is_space(char) { return false }
  }

  true
}
