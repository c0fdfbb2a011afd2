// Reads a text's lines, and the bullet or the number that each may start with.
import unicode
import ./cues
import ./lexicon
import ./pages
import ./span { Span }
import ./words { Word }

// Markers that have the same style and indent belong to the same list.
pub type Style =
  | bullet(Text)
  | letter(is_upper: Bool)
  | roman
  | number(is_bracketed: Bool)
  | clause(dots: Int)  // 3.2.1
  | tag                // [SRS-12]
  | unmarked           // An item whose bullet was lost when it was copied.

pub data Marker { word: Word, style: Style }

// `words` has the whole line, since what looks like a marker may only be a wrapped "2.5".
pub data Line {
  indent: Int,
  words: List<Word>,
  marker: Marker?,
  follows_gap: Bool,
  follows_page: Bool,
  // A *full* line may have wrapped, and a *long* one probably did. The constants below say which is
  // asked where.
  is_full: Bool = false,
  follows_full_line: Bool,
  follows_long_line: Bool,
  // Whether the nearest marker of the same style, on either side, is one away from its own.
  is_in_series: Bool = false,
}

// A line is full if the next one's first word wouldn't have fitted on it in this many columns. That
// errs toward a wrap, so it's asked where missing one would lose words, as when a sentence's first
// line is taken for a heading, or its "2.5" for a clause number.
const narrowest_page = 56

// A line is long if it has this many bytes, whatever comes next, so a long line is always full.
// That errs toward a break, so it's asked where a wrong wrap would run two things together, as when
// an item swallows the next one, or a condition that's meant for its whole list.
const shortest_long_line = 60

pub fn Line.after_marker(self) -> List<Word> {
  end = @marker?.word.span.to else 0
  @words.filter(word => word.span.from >= end)
}

pub fn Line.has_bullet(self) -> Bool { @marker?.style is some(:bullet(_)) }

pub fn Line.may_start_with_minus(self) -> Bool {
  @has_bullet() and @words[0].lower is "-" | "–" | "—" and @words[1].is_number()
}

// The lines that aren't blank, a page number or a running header.
pub fn read(source: Str) -> List<Line> {
  var spans = List<Span>()
  for text in source.split('\n') {
    from = spans.last().map(span => span.to + 1) else 0
    spans.push(Span { from, to: from + text.size })
  }

  all = spans.map(span => words.scan(source, span))
  is_furniture = pages.find_furniture(source, all)
  var lines = List<Line>(), follows_gap = true, follows_page = false, last_label = ""
  var size_before = 0
  for at, found in all {
    if found.is_empty() {
      follows_gap = true
    } else if is_furniture[at] {
      follows_page = true
    } else {
      indent = source[spans[at].from..found[0].span.from].replace("\t", "    ").char_count()
      marker = marker_of(source, found, last_label)
      if marker is some(it) { last_label = label_of(it.word.lower) }
      first_size = found[first_space(found) - 1].span.to - found[0].span.from
      if edit lines.last() is some(last) {
        last.is_full = size_before + 1 + first_size > narrowest_page
      }

      lines.push(Line {
        indent,
        words: found,
        marker,
        follows_gap,
        follows_page,
        follows_full_line: lines.last()?.is_full == true,
        follows_long_line: size_before >= shortest_long_line,
      })

      (follows_gap, follows_page, size_before) = (false, false, spans[at].size())
    }
  }

  mark_series(edit lines)
  lines
}

fn mark_series(edit all: [Line]) {
  var latest = Map<Style, (Int, Text)>()
  for at in 0..all.size {
    marker = copy all[at].marker else continue
    if latest.get(marker.style) is some((earlier, text)) and comes_after(text, marker.word.lower) {
      (all[earlier].is_in_series, all[at].is_in_series) = (true, true)
    }

    latest[marker.style] = (at, marker.word.lower)
  }
}

pub fn may_open_list(marker: Marker) -> Bool {
  marker.style is :bullet(_) | :unmarked or label_of(marker.word.lower) is "a" | "i" | "1"
}

const roman_numbers: List<Text> = ["i", "ii", "iii", "iv", "v", "vi", "vii", "viii", "ix", "x"]

// Whether the second marker is the next after the first. In Markdown, every item can be "1."
pub fn comes_after(first: Str, second: Str) -> Bool {
  (was, now) = (label_of(first), label_of(second))
  if roman_numbers.find(was) is some(n) and roman_numbers.get(n + 1) == now { return true }
  if was.size == 1 and now.size == 1 and Int(was[0]) + 1 == now[0] { return true }
  end = (now.find_last('.') else -1) + 1
  number = now[end..].parse_digits(10) else return false
  was == "{now[..end]}{number - 1}" or (first == "1." and second == "1.")
}

pub fn marker_of(source: Str, line: [Word], last_label: Str) -> Marker? {
  if line[0].lower is "•" | "◦" | "▪" | "●" | "○" | "■" | "‣" | "·" | "\u{f0b7}" | "\u{f0a7}" {
    return Marker { word: line[0], style: :bullet(line[0].lower) }
  }

  // Any other marker is all that comes before the line's first space.
  end = first_space(line)
  if end == line.size { return none }
  word = words.word_at(source, Span { from: line[0].span.from, to: line[end - 1].span.to })
  style = try style_of(source[word.span.from..word.span.to], last_label)
  is_amount = end == 1 and style is :clause(0 | 1) and cues.opens_with_unit(line[end..])
  if is_amount { none } else { Marker { word, style } }
}

// The number that a Markdown heading's words start with. That of "5 ms tick" is a figure.
pub fn heading_number(title: Str) -> Str? {
  (number, some(name)) = title.cut(' ') else return none
  first = name.cut(' ').0.trim_chars(emphasis_marks)
  is_name = words.starts_with_capital(first) and not lexicon.is_unit(unicode.lower(first))
  match try style_of(number, "") {
    :bullet(_) => none
    :clause(0 | 1) if not is_name and first.get(0) is not some('0'..='9') => none
    else => number
  }
}

const emphasis_marks = ascii_set("*_`\"")

// How many of a line's words come before its first space.
fn first_space(line: [Word]) -> Int {
  var end = 1
  while end < line.size and line[end].span.from == line[end - 1].span.to { end += 1 }
  end
}

fn style_of(text: Str, last_label: Str) -> Style? {
  if text is "-" | "*" | "+" | "–" | "—" | "o" { return :bullet(text) }
  label = label_of(text)
  if label.is_empty() { return none }
  is_closed = text.ends_with(")") or text.ends_with(".")
  if label.split('.').all(part => part.parse_digits(10) is not none) {
    dots = label.count(".")
    return if is_closed and dots == 0 { :number(text.ends_with(")")) } else { :clause(dots) }
  }

  if is_tag(text) { return :tag }
  if not is_closed { return none }
  follows_letter = label.size == 1 and last_label is "h" | "u" | "w"
  if label.bytes.all(c => c is 'i' | 'v' | 'x') and not follows_letter { return :roman }
  if label.size == 1 and label[0] is 'a'..='z' { return :letter(unicode.lower(text) != text) }
  none
}

const brackets_and_stops = ascii_set("().")

fn label_of(marker: Str) -> Text { marker.trim_chars(brackets_and_stops).lower_ascii() }

fn is_tag(text: Str) -> Bool {
  is_set_off = (text.starts_with("[") and text.ends_with("]")) or text.ends_with(":")
  is_set_off and text.upper_ascii() == text and text.bytes.any(c => c.is_digit())
}
