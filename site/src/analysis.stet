// Runs every stage over a whole text.
import ./reading/passages { Passage }
import ./reading/quoting
import ./reading/timing { Vague }
import ./splitting/breakdown { Choices, Split }
import ./splitting/pieces { Piece }

// A passage, and all that came of it.
pub data Finding {
  key index: Int,
  passage: Passage,
  // The heading that it's under, and the nearest number that the customer gave.
  section: Text,
  clause: Text,
  pieces: List<Piece>,
  splits: List<Split>,
  vague: List<Vague>,
  // How many requirements come before its own.
  offset: Int,
}

pub fn analyze(source: Str, choices: Choices) -> List<Finding> {
  var findings = List<Finding>(), section = "", clause = "", offset = 0
  for index, passage in passages.read(source) {
    if passage.is_heading { section = quoting.plain_text(source, passage.words) }
    if passage.is_heading or passage.label.bytes.any(c => c.is_digit()) { clause = passage.label }
    found = breakdown.break_down(source, passage.words, choices)
    vague = if found.pieces.is_empty() { List<Vague>() } else { timing.find_vague(passage.words) }
    findings.push(Finding {
      index,
      passage,
      section,
      clause,
      pieces: found.pieces,
      splits: found.splits,
      vague,
      offset,
    })

    offset += found.pieces.size
  }

  findings
}

pub type Stage = binding | lists | splits | timing

// How much work a stage did on this passage.
pub fn Finding.count(self, stage: Stage) -> Int {
  match stage {
    :binding => @passage.words.count(word => word.role == :binding)
    :lists => @splits_in(stage).count(split => split.outcome == :made)
    :splits => @splits_in(stage).count(split => split.outcome is not :held(_))
    :timing => @vague.size
  }
}

pub fn Finding.splits_in(self, stage: Stage) -> List<Split> {
  @splits.filter(split => stage == (if split.kind == :list { Stage.lists } else { Stage.splits }))
}

// A stage that refused to split a passage has still had a say in it.
pub fn Finding.concerns(self, stage: Stage) -> Bool {
  @count(stage) > 0 or not @splits_in(stage).is_empty()
}
