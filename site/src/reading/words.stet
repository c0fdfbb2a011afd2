// Cuts prose into words. A word says where it is in the source, and whatever is shown for it is
// read from there, so no later stage can reword the customer.
import unicode
import ./lexicon
import ./span { Span }

pub type Role =
  | plain
  | binding      // shall, must
  | condition    // if, unless, during
  | limit        // within, no later than, in 5 ms
  | negation     // not, never
  | alternative  // or, otherwise
  | conjunction  // and, but
  | separator    // a comma, a colon, a semicolon or a full stop
  | marker       // a bullet, or a list item's number

// The part of its sentence that a word is in.
pub type Part =
  | main
  | aside        // "shall, by default, halt", with both of its commas
  | example      // "buses, such as CAN", from the comma on
  | description  // "buses, including CAN", likewise
  | unclear      // the start of a phrase whose end can't be told

// A word or a punctuation mark.
pub data Word {
  span: Span,
  lower: Text,
  is_capitalized: Bool = false,
  // Whether it's in a quotation inside a sentence, or is the mark that closes that.
  is_in_quotation: Bool = false,
  role: Role = :plain,
  part: Part = :main,
  // Whether it's in the "by default," of "and, by default, halt", which an example can contain.
  // The phrase in "and by default shall halt" is one too.
  is_in_opener: Bool = false,
  // How many lists the word is inside.
  depth: Int = 0,
  // The blocks of its list item, which are the item's own and then those of any list inside it.
  item: Span = Span { from: 0, to: 0 },
}

// Whether a word can govern another: it's outside any list, or in the other's item or a lead-in to
// that.
pub fn Word.reaches(self, other: Word) -> Bool {
  @depth == 0 or @item == other.item or @item.has(other.item.from)
}

// Whether the word only holds others together, so that a split may drop it.
pub fn Word.is_glue(self) -> Bool { @role is :conjunction | :separator | :marker }

// Whether it's glue that's more than a comma.
pub fn Word.is_link(self) -> Bool { @is_glue() and @lower != "," }

// Whether it's in a phrase between commas that comes before a duty.
pub fn Word.is_set_off(self) -> Bool { @part == :aside or @is_in_opener }

// Whether it's in a phrase that stays with the thing before it.
pub fn Word.is_attached(self) -> Bool { @part is :example | :description }

// An opener counts as a condition, whatever its words are.
pub fn Word.is_condition(self) -> Bool { @role == :condition or @is_in_opener }

// Whether it could be in a subject, if it comes before a binding word such as "is required to".
pub fn Word.may_be_subject(self) -> Bool {
  not (@is_glue()
    or @is_in_opener
    or @role == :binding
    or lexicon.is_adverb(@lower)
    or @lower is "is" | "are")
}

// Whether it could name a thing, as a number or a word such as "the" or "to" doesn't.
pub fn Word.is_full_word(self) -> Bool {
  @role == :plain
    and not (@is_number() or lexicon.is_preposition(@lower) or lexicon.is_determiner(@lower))
}

// Whether a clause with its own subject could come next.
pub fn Word.may_open_clause(self) -> Bool { @is_link() or @lower is "(" | "[" | "“" | "\"" }

// "Mustn't" binds and negates at once, so a role alone doesn't tell.
pub fn Word.negates(self) -> Bool { @role == :negation or @lower.ends_with("n't") }

// Whether it says if, or how far, other words apply.
pub fn Word.governs(self) -> Bool { @role is :condition | :limit | :alternative or @negates() }

// Whether it only decorates the words beside it, as the stars of "**or**" do.
pub fn Word.is_mark(self) -> Bool {
  @lower is "*" | "_" | "(" | ")" | "[" | "]" | "-" | "–" | "—"
}

pub fn Word.is_number(self) -> Bool { @lower.get(0) is some('0'..='9') }

pub fn Word.is_in_lower_case(self) -> Bool {
  not @is_capitalized and @lower.get(0) is some('a'..='z')
}

// The word at a position in lower case, or "" beyond either end.
pub fn lower_at(words: [Word], at: Int) -> Str {
  if 0 <= at < words.size { words[at].lower } else { "" }
}

pub fn has_role(words: [Word], role: Role) -> Bool { words.any(word => word.role == role) }

pub fn find_role(words: [Word], role: Role) -> Int? { words.find_where(word => word.role == role) }

// Whether a position comes straight after "and" or "but", so that a condition or a limit there is
// about what follows it.
pub fn follows_link(words: [Word], at: Int) -> Bool {
  link = if lower_at(words, at - 1) is "then" | "also" | "only" { at - 2 } else { at - 1 }
  words.get(link)?.role == :conjunction
}

// Whether a phrase, given in lower case, starts at a position.
pub fn has_phrase_at(words: [Word], at: Int, phrase: Str) -> Bool {
  var next = at
  for part in phrase.split(' ') {
    if lower_at(words, next) != part { return false }
    next += 1
  }

  true
}

// The position after the first of some phrases that starts at a position.
pub fn after_any_phrase(words: [Word], at: Int, phrases: [Text]) -> Int? {
  phrase = try phrases.first_where(phrase => has_phrase_at(words, at, phrase))
  at + phrase.count(" ") + 1
}

// The words in one stretch of the source. They have no roles yet.
pub fn scan(source: Str, within: Span) -> List<Word> {
  chars = source[within.from..within.to].char_list()
  var spans = List<Span>(), at = within.from, was_in_word = false
  for i, char in chars {
    to = at + char.utf8_size()
    is_in_word = unicode.is_word_char(char) or links_neighbors(chars, i)
    if is_in_word and was_in_word {
      spans[spans.size - 1].to = to
    } else if not is_space(char) {
      spans.push(Span { from: at, to })
    }

    was_in_word = is_in_word
    at = to
  }

  spans.map(span => word_at(source, span))
}

pub fn word_at(source: Str, span: Span) -> Word {
  text = source[span.from..span.to]
  Word {
    span,
    lower: unicode.lower(text).replace("’", "'"),
    is_capitalized: starts_with_capital(text),
  }
}

pub fn starts_with_capital(text: Str) -> Bool {
  text.first_chars(1).char_list().any(unicode.is_upper)
}

// Word processors leave no-break and zero-width spaces in what's copied from them.
pub fn is_space(char: Char) -> Bool {
  char.is_space()
    or char is '\u{a0}' | '\u{2000}'..='\u{200b}' | '\u{2028}' | '\u{2029}' | '\u{202f}'
      | '\u{feff}'
}

// Whether a mark is part of a word, as in "and/or", "2.5" and "1,000".
fn links_neighbors(chars: [Char], at: Int) -> Bool {
  if at == 0 or at + 1 >= chars.size { return false }
  (before, after) = (chars[at - 1], chars[at + 1])
  match chars[at] {
    '-' | '.' | '/' | '\'' | '’' => unicode.is_word_char(before) and unicode.is_word_char(after)
    ',' | ':' => before.is_digit() and after.is_digit()
    else => false
  }
}
