import ../tracking/requirements
import ./layout

// Each requirement's wording, after any clause number and headings that it has.
pub fn placed(source: Str) -> List<Text> {
  requirements.as_proposed(source).map(it => {
    place = "{it.clause} {it.section}".trim()
    if place.is_empty() { it.wording } else { "[{place}] {it.wording}" }
  })
}

// Each line is broken wherever its next word wouldn't fit.
pub fn wrapped(text: Str, width: Int) -> Text {
  var lines = List<Text>()
  for line in text.split('\n') {
    lines.push("")
    for word in line.words() {
      longer = "{lines[lines.size - 1]} {word}".trim()
      if longer.char_count() > width { lines.push(word) } else { lines[lines.size - 1] = longer }
    }
  }

  lines.join("\n")
}

// The ways to start a list's item. The star stands for its number.
pub const item_starts: List<Text> = ["\n- ", "\n\n• ", "\n*) ", "\n3.1.* ", "\n", "\n\n"]

// Each block as its depth, or # for a heading, and then its words.
pub fn depths(source: Str) -> List<Text> {
  layout.read(source).map(block => {
    level = if block.is_heading { "#" } else { "{block.depth}" }
    "{level} {block.words.map(word => word.lower).join(" ")}"
  })
}
