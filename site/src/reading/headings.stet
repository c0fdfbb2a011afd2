// Tells a heading from a sentence or a list's item.
import ./blocks { Block, with_marker }
import ./cues { mentions_duty }
import ./lines { Line }

const longest_heading = 10

// The blocks have to be nested already, since an item may look just like a heading.
pub fn mark(edit all: [Block]) {
  var follows_item = false
  for edit block in all {
    is_choice = follows_item and block.marker is none and cues.opens_with_choice(block.words)
    block.is_heading = block.depth == 0 and looks_like_heading(block) and not is_choice
    follows_item = block.depth > 0
  }
}

// It goes by the block's own words, and not by what's around it.
pub fn looks_like_heading(block: Block) -> Bool {
  all = block.words[..]
  first = all.first() else return false
  if mentions_duty(all) { return false }
  if first.lower == "#" { return true }
  if block.marker?.style is some(:bullet(_)) { return false }
  if block.marker is none and first.lower is "if" | "when" | "while" | "unless" | "or" {
    return false
  }

  is_amount = first.is_number() and all.size > 1 and cues.opens_with_unit(all[1..])
  (first.is_capitalized or (is_amount and all[1].is_capitalized))
    and all.size <= longest_heading
    and block.last_word() is not "." | ":" | ";" | "," | "the" | "a" | "an" | "of" | "or" | "and"
}

// Whether a line looks like a heading, and is too short to have wrapped.
pub fn is_short_heading(line: Line) -> Bool {
  not line.is_full and looks_like_heading(with_marker(line))
}

// Whether the next line is something for a heading to be over.
pub fn heads_next(all: [Line], at: Int) -> Bool {
  next = all.get(at + 1) else return false
  is_prose = mentions_duty(next.words) or next.is_full or next.words.any(word => word.lower == ".")
  next.marker?.style is some(:clause(1..)) or (is_prose and not next.words[0].is_in_lower_case())
}
