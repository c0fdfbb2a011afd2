// Finds the page numbers and running headers that text from a PDF has wherever a page ended, even
// in the middle of a sentence.
import ./cues
import ./lines
import ./roles
import ./spelling
import ./words { Word, has_role }

// Whether each line is one of them. A blank line has no words.
pub fn find_furniture(source: Str, all: [List<Word>]) -> List<Bool> {
  counts = count_neighbors(source, all)
  all.map(line => is_page_number(line) or is_header(source, line, counts))
}

// "Page 3 of 10"
fn is_page_number(line: [Word]) -> Bool {
  [first, number, ..] = line else return false
  first.lower == "page"
    and first.is_capitalized
    and number.is_number()
    and (line.size == 2 or (line.size == 4 and line[2].lower is "of" | "/" and line[3].is_number()))
}

// How many page numbers each text stands next to, blank lines aside. A line that's alone on its
// page only counts once.
fn count_neighbors(source: Str, all: [List<Word>]) -> Map<Text, Int> {
  filled = List.filled_by(all.size, at => at).filter(at => not all[at].is_empty())
  var counts = Map<Text, Int>(), counted = Set<Int>()
  for n, at in filled {
    if not is_page_number(all[at]) { continue }
    neighbors = [n + 1, n - 1].filter_map(it => filled.get(it)).filter(it => not counted.has(it))
    for text, line in Map.of(neighbors, it => (spelling.plain_text(source, all[it]), it)) {
      counts.get_or_insert(text, 0) += 1
      counted.add(line)
    }
  }

  counts
}

fn is_header(source: Str, line: [Word], counts: Map<Text, Int>) -> Bool {
  if counts.is_empty() or (counts.get(spelling.plain_text(source, line)) else 0) < 2 {
    return false
  }

  marker = lines.marker_of(source, line, "")
  rest = roles.assigned(line.filter(word => word.span.from >= (marker?.word.span.to else 0)))
  is_item = marker?.style is some(:bullet(_) | :letter(_) | :roman | :number(_))
  not (has_role(rest, :binding) or may_be_condition(rest, is_item))
}

// The customer's own "unless the door is open." can fall beside two page numbers by chance, and
// mustn't be lost. "Uncontrolled when printed" shows no sign of being inside a sentence.
fn may_be_condition(line: [Word], is_item: Bool) -> Bool {
  [first, ..] = line else return false
  last = line[line.size - 1]
  governs = line.any(word => word.governs())
  if first.role is :condition | :alternative { return true }
  if cues.opens_with_small_letters(line) { return governs or is_item or last.role == :separator }
  governs
    and (is_item
      or last.lower is "," | ";" | ":"
      or line.any(word => word.lower is "apply" | "applies"))
}
