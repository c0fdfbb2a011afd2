// What a few words suggest about the sentence that they're in. These go by the lexicon and by
// capitals alone, since they're used to find sentences, before any word has a role.
import unicode
import ./lexicon
import ./words { Word, has_phrase_at, lower_at }

pub fn mentions_duty(all: [Word]) -> Bool { all.any(word => lexicon.is_modal(word.lower)) }

// Whether a capital is plainly a sentence's. It may be a name's in "All Stop" or "Channel A is",
// and in text that's all capitals there's no telling.
pub fn opens_sentence(all: [Word]) -> Bool {
  [first, second, ..] = all else return false
  if not first.is_capitalized or first.lower == "a" or second.lower == "." { return false }
  if first.lower == "the" or lexicon.is_plain_condition(first.lower) {
    return all.any(word => word.is_in_lower_case())
  }

  is_small = lexicon.is_determiner(first.lower)
    or lexicon.is_pronoun(first.lower)
    or lexicon.is_preposition(first.lower)
    or first.lower is "there" | "upon" | "after" | "before" | "where"
  is_small and second.is_in_lower_case()
}

// Whether the first word has no capital and only letters. "x86" is in lower case, but may be a name
// that starts a sentence.
pub fn opens_with_small_letters(all: [Word]) -> Bool {
  not all[0].is_capitalized and all[0].lower.bytes.all(c => c is 'a'..='z')
}

// "Halt" or "Stop the pump"
pub fn is_order(all: [Word]) -> Bool {
  lexicon.is_only_verb(lower_at(all, 0)) or is_order_with_object(all)
}

// "Stop the pump"
pub fn is_order_with_object(all: [Word]) -> Bool {
  lexicon.is_verb(lower_at(all, 0)) and lexicon.is_determiner(lower_at(all, 1))
}

// Whether some words open as "Either is acceptable" or "Any one will do" does.
pub fn opens_with_choice(words: [Word]) -> Bool {
  at = words.find_where(word => not word.is_mark()) else return false
  words[at].lower == "either" or has_phrase_at(words, at, "any one")
}

// Whether the words after a number make it a figure, wherever it is. "A" can be an article too.
pub fn opens_with_unit(rest: [Word]) -> Bool {
  if rest[0].lower != "a" { return lexicon.is_unit(rest[0].lower) }
  next = rest.get(1) else return true
  is_small = lexicon.is_preposition(next.lower)
    or lexicon.is_determiner(next.lower)
    or lexicon.is_pronoun(next.lower)
    or lexicon.is_auxiliary(next.lower)
    or lexicon.is_plain_condition(next.lower)
    or lexicon.is_modal(next.lower)
    or next.lower is "and" | "or" | "but" | "." | "," | ";" | "("
  is_small and not next.is_capitalized
}

// Whether they end in a word or a number, and not in punctuation.
pub fn ends_in_word(all: [Word]) -> Bool {
  lower_at(all, all.size - 1).first_chars(1).char_list().any(unicode.is_word_char)
}

// Whether they end in a word such as "the", "to" or "unless". The "A" of "Channel A" is a name.
pub fn awaits_word(all: [Word]) -> Bool {
  last = all.last() else return false
  not last.is_capitalized
    and (lexicon.is_plain_condition(last.lower)
      or lexicon.is_determiner(last.lower)
      or lexicon.is_preposition(last.lower)
      or lexicon.is_auxiliary(last.lower)
      or last.lower is "than" | "above" | "below" | "after" | "before" | "not" | "shall" | "must")
}

// "The pump is slow." The "is" of "the time when it is hot." doesn't count.
pub fn is_statement(all: [Word]) -> Bool {
  end = all.find_where(word => {
    lexicon.is_plain_condition(word.lower) or word.lower is "that" | "which" | "where" | "whether"
  })

  has_verb = all[..end else all.size].any(word => {
    word.is_in_lower_case()
      and (lexicon.is_auxiliary(word.lower) or word.lower is "apply" | "applies")
  })

  has_verb and not is_order(all) and lower_at(all, all.size - 1) is "." | ":"
}
