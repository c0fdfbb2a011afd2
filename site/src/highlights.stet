// Works out how to color a passage and its requirements, and which source words to light up.
import ./analysis { Finding }
import ./reading/spelling { Spelled }
import ./reading/text_rows
import ./reading/timing { Vague }
import ./reading/words { Word }
import ./splitting/pieces { Piece }

pub type Ink = plain | binding | condition | negation | alternative | vague

// What a word is to one requirement.
pub type Share = apart | inherited | own | governing

pub data Run { text: Text, ink: Ink, share: Share }

pub data Line { depth: Int, runs: List<Run> }

// The requirement that's pointed at, and the one that's pinned in each passage, by that passage's
// position. A piece that a switch or a new text has done away with lights nothing up.
pub data Traces { pointed: (Int, Piece)? = none, pinned: Map<Int, Piece> = Map() }

// Which of a passage's pieces has its words lit up.
pub fn Traces.piece_in(self, finding: Finding) -> Int? {
  if @pointed is some((index, piece)) and index == finding.index {
    return finding.pieces.find(piece)
  }

  finding.pieces.find(try @pinned.get(finding.index))
}

pub fn Traces.toggle_pin(edit self, index: Int, piece: Piece) {
  if @pinned.get(index) == piece { _ = @pinned.swap_remove(index) } else { @pinned[index] = piece }
}

// The positions of the rows that are context for a requirement that's lit up.
pub fn Traces.lit_rows(self, findings: [Finding], governing: [List<Int>]) -> Set<Int> {
  var indexes = @pinned.keys()
  if @pointed is some((index, _)) { indexes.push(index) }
  lit = indexes.filter(n => n < findings.size and @piece_in(findings[n]) is not none)
  Set.of(lit.flat_map(n => governing[n]))
}

// The customer's words, with a line for each list item. `traced` is one of the passage's pieces,
// and `governs` says that the passage is lit up as another's context.
pub fn source_lines(
  source: Str,
  finding: Finding,
  traced: Int?,
  governs: Bool = false,
) -> List<Line> {
  all = finding.passage.words
  var lines = List<Line>()
  for at, spelled in spelling.spell(source, all) {
    word = spelled.word
    if word.role == :marker or lines.last()?.depth != word.depth {
      lines.push(Line { depth: word.depth, runs: [] })
    }

    var share = if finding.pieces.get(traced else -1) is some(piece) {
      share_of(piece, word)
    } else {
      Share.apart
    }

    if share == :apart and governs and not text_rows.is_clause_number(word) { share = :governing }
    add_word(edit lines[lines.size - 1].runs, spelled, ink_of(all, at, finding.vague), share)
  }

  lines
}

pub fn wording_runs(source: Str, piece: Piece) -> List<Run> {
  vague = timing.find_vague(piece.words)
  var runs = List<Run>()
  for at, spelled in spelling.spell_as_sentence(source, piece.words) {
    add_word(
      edit runs,
      spelled,
      ink_of(piece.words, at, vague),
      if piece.own.has(at) { :own } else { :inherited },
    )
  }

  add_run(edit runs, Run { text: ".", ink: :plain, share: :inherited })
  runs
}

fn share_of(piece: Piece, word: Word) -> Share {
  claim (result != :apart) == piece.words.any(other => other.span == word.span)

  at = piece.words.find_where(other => other.span == word.span) else return :apart
  if piece.own.has(at) { :own } else { :inherited }
}

fn ink_of(all: [Word], at: Int, vague: [Vague]) -> Ink {
  if vague.any(phrase => phrase.at.has(at)) { return :vague }
  if all[at].negates() { return :negation }
  match all[at].role {
    :binding => :binding
    :condition | :limit => :condition
    :alternative => :alternative
    else => :plain
  }
}

fn add_word(edit runs: List<Run>, spelled: Spelled, ink: Ink, share: Share) {
  if spelled.follows_space and runs.last() is some(last) {
    space = Run {
      text: " ",
      ink: if last.ink == ink { ink } else { :plain },
      share: if last.share == share { share } else { :apart },
    }

    add_run(edit runs, space)
  }

  add_run(edit runs, Run { text: spelled.text, ink, share })
}

fn add_run(edit runs: List<Run>, run: Run) {
  if edit runs.last() is some(last) and last.ink == run.ink and last.share == run.share {
    last.text.add(run.text)
  } else {
    runs.push(run)
  }
}
