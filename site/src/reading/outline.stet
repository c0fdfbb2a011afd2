// Works out which headings a passage is under, from their numbers or their Markdown levels.
import ./passages { Passage }
import ./spelling

// `at` is its position among the passages. `number` is "2.1." for "2.1 Timing", and is empty if the
// heading has none.
data Heading { at: Int, number: Text, level: Int }

const number_marks = ascii_set("0123456789.")

// For each passage, the positions of its headings from the outermost in. A heading is its own last.
pub fn headings(all: [Passage]) -> List<List<Int>> {
  claim result.size == all.size

  var open = List<Heading>(), found = List<List<Int>>()
  for at, passage in all {
    if passage.is_heading {
      heading = Heading { at, number: number_of(passage.label), level: passage.level }
      open.retain(outer => outer.contains(heading))
      open.push(heading)
    }

    found.push(open.map(it => it.at))
  }

  found
}

// For each passage, the names of its headings, as in "Fan › Timing".
pub fn sections(source: Str, all: [Passage]) -> List<Text> {
  claim result.size == all.size

  // A document's title is left out, since it often names the edition.
  has_title = all.count(passage => passage.level == 1) == 1
  names = all.map(it => if it.is_heading { spelling.plain_text(source, it.words) } else { "" })
  headings(all).map(above => {
    named = above.filter(at => at == above.last() or not (has_title and all[at].level == 1))
    named.map(at => names[at]).join(" › ")
  })
}

fn number_of(label: Str) -> Text {
  if label.is_empty() or label.skip(0, number_marks) < label.size { return "" }
  closed = if label.ends_with(".") { "{label}" } else { "{label}." }
  if closed.ends_with(".0.") { closed[..closed.size - 2] } else { closed }
}

fn Heading.contains(self, inner: Heading) -> Bool {
  if @level > 0 or inner.level > 0 {
    return @level > 0 and (inner.level == 0 or inner.level > @level)
  }

  is_below = inner.number != @number and inner.number.starts_with(@number)
  not @number.is_empty() and (inner.number.is_empty() or is_below)
}
