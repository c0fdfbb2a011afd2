// A block is a heading, a paragraph or a list's item, with its wrapped lines joined. layout.stet
// finds them, and this has the questions that can be asked of one.
import ./abbreviations
import ./cues { is_order }
import ./lines { Line, Marker }
import ./quotations
import ./roles
import ./span { Span }
import ./words { Word, lower_at }

pub data Block {
  marker: Marker?,
  indent: Int,
  words: List<Word>,
  is_heading: Bool = false,
  // How many lists it's inside. A numbered paragraph with no lead-in is inside none.
  depth: Int = 0,
  // If it's in a list, its own position and those of the blocks that are nested in it.
  item: Span = Span { from: 0, to: 0 },
  // Whether it's a bullet that ends the list or the item before, though no indent shows that.
  ends_flat_list: Bool = false,
  // Whether it's an item with no bullet, and with no blank line between it and the item before.
  is_packed: Bool = false,
}

// The block that a line starts, if what looks like its marker is one.
pub fn with_marker(line: Line) -> Block {
  Block { marker: line.marker, indent: line.indent, words: line.after_marker() }
}

// The block that it starts otherwise.
pub fn without_marker(line: Line) -> Block {
  Block { marker: none, indent: line.indent, words: line.words }
}

pub fn Block.last_word(self) -> Str { lower_at(@words, @words.size - 1) }

pub fn Block.last_sentence(self) -> [Word] {
  stop = @words[..max(@words.size - 1, 0)].find_last_where(word => word.lower == ".")
  @words[(stop else -1) + 1..]
}

// An item can end in "; and".
pub fn Block.is_finished(self) -> Bool {
  end = @words.find_last_where(
    word => word.lower is not "and" | "or" and not quotations.is_closing(word.lower)
  ) else return false
  @words[end].lower is "." | ":" | ";" | "!" | "?"
    and not abbreviations.is_inside_sentence(@words, end)
}

pub fn Block.has_list_marker(self) -> Bool {
  @marker?.style is some(:bullet(_) | :letter(_) | :roman | :number(_))
}

pub fn Block.is_markdown_heading(self) -> Bool { lower_at(@words, 0) == "#" }

pub fn Block.is_unmarked(self) -> Bool { @marker?.style == :unmarked }

// Whether it's an item with no bullet that starts with a figure, as "100 Mbps" does.
pub fn Block.is_amount(self) -> Bool { @is_unmarked() and @words[0].is_number() }

// "…shall take these actions."
pub fn Block.binds_to_these(self) -> Bool {
  sentence = @last_sentence()
  binding = roles.binding_in(sentence) else return false
  @last_word() == "." and sentence[binding..].any(word => word.lower is "these" | "following")
}

// "…the following apply."
pub fn Block.points_ahead(self) -> Bool {
  @words.any(word => word.lower is "following" | "follows" | "below")
}

pub fn Block.is_sibling_of(self, other: Block) -> Bool {
  @marker?.style == other.marker?.style and (@indent - other.indent).abs() < 2
}

// The "must" of "log the tasks that must wait" isn't the block's own.
pub fn Block.binds(self) -> Bool {
  not is_order(@words) and roles.main_binding(roles.assigned(@words)) is not none
}

// Whether it has a condition, a limit, a negation or a choice.
pub fn Block.governs(self) -> Bool {
  any at, word in roles.assigned(@words) {
    word.governs() or (word.lower is "one" | "any" and lower_at(@words, at + 1) == "of")
  }
}
