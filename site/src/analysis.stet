// Runs every stage over a whole text.
import ./reading/outline
import ./reading/passages { Passage }
import ./reading/timing { Vague }
import ./splitting/breakdown { Choices, Split }
import ./splitting/guarantees
import ./splitting/pieces { Piece }

// A passage, and all that came of it.
pub data Finding {
  key index: Int,
  passage: Passage,
  // The headings that it's under, and the nearest number that the customer gave.
  section: Text,
  clause: Text,
  pieces: List<Piece>,
  splits: List<Split>,
  vague: List<Vague>,
  // How many requirements come before its own.
  offset: Int,
}

spec fn is_faithful(finding: Finding) -> Bool {
  all = finding.passage.words
  guarantees.leaves_nothing_out(all, finding.pieces) and every piece in finding.pieces {
    guarantees.is_taken_from(all, piece) and guarantees.keeps_meaning(all, piece.places)
  }
}

pub spec fn are_counted(findings: [Finding]) -> Bool {
  every n, finding in findings {
    finding.index == n and finding.offset == findings[..n].sum(earlier => earlier.pieces.size)
  }
}

pub fn analyze(source: Str, choices: Choices) -> List<Finding> {
  claim are_counted(result)
  claim every finding in result { is_faithful(finding) }
  claim if passages.read(source) returns read_passages {
    result.size == read_passages.size and every n, finding in result {
      guarantees.are_same_words(read_passages[n].words, finding.passage.words)
    }
  }

  all = passages.read(source)
  sections = outline.sections(source, all)
  var findings = List<Finding>(), clause = "", offset = 0
  for index, passage in all {
    invariant are_counted(findings) and offset == findings.sum(earlier => earlier.pieces.size)

    if passage.is_heading or passage.label.bytes.any(c => c.is_digit()) { clause = passage.label }
    found = breakdown.break_down(source, passage.words, choices)
    vague = if found.pieces.is_empty() { List<Vague>() } else { timing.find_vague(passage.words) }
    findings.push(Finding {
      index,
      passage: Passage { ..passage, words: found.words },
      section: sections[index],
      clause,
      pieces: found.pieces,
      splits: found.splits,
      vague,
      offset,
    })

    offset += found.pieces.size
  }

  findings
}

pub type Stage = binding | lists | splits | timing

// How much work a stage did on this passage.
pub fn Finding.count(self, stage: Stage) -> Int {
  match stage {
    :binding => @passage.words.count(word => word.role == :binding)
    :lists => @splits_in(stage).count(split => split.outcome == :made)
    :splits => @splits_in(stage).count(split => split.outcome is not :held(_))
    :timing => @vague.size
  }
}

pub fn Finding.splits_in(self, stage: Stage) -> List<Split> {
  @splits.filter(split => stage == (if split.kind == :list { Stage.lists } else { Stage.splits }))
}

// A stage that refused to split a passage has still had a say in it.
pub fn Finding.concerns(self, stage: Stage) -> Bool {
  @count(stage) > 0 or not @splits_in(stage).is_empty()
}
