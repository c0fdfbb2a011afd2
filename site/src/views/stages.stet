// What each stage found. Choosing one narrows the breakdown to the passages that it worked on.
import ../analysis { Stage }
import ../desk

pub view Stages(edit chosen: Stage?) {
  <ol class="stages" aria-label="Stages">
    for stage in Stage.all {
      <li>
        <button
          class="plain paper stage-{stage.name}"
          aria-pressed={@chosen == stage}
          on.click={@chosen = if @chosen == stage { none } else { stage }}
        >
          <strong>"{desk.findings.sum(finding => finding.count(stage))}"</strong>
          <span><b>{title_of(stage)}</b><small>{detail_of(stage, desk.findings)}</small></span>
        </button>
      </li>
    }
  </ol>
}

table title_of(stage: Stage) -> Str {
  :binding => "Binding words"
  :lists   => "Lists expanded"
  :splits  => "Splits proposed"
  :timing  => "Vague timings"
}

fn detail_of(stage: Stage, findings: [analysis.Finding]) -> Text {
  splits = findings.flat_map(finding => finding.splits_in(stage))
  held = splits.count(split => split.outcome is :held(_))
  not_made = splits.count(split => split.outcome == :not_made)
  match stage {
    :binding => "shall, must, should, will, may"
    :lists => "{held + not_made} kept whole"
    :splits => "{not_made} switched off · {held} more refused"
    :timing => "to ask the customer about"
  }
}
