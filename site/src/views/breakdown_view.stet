// The whole text and its requirements, side by side.
import ../analysis { Finding, Stage }
import ../desk
import ../highlights { Ink, Traces }
import ../reading/spelling
import ./attaching { Attachments, MarkCount, TargetPicker }
import ./passage { PassageRow }
import ./splits { Splits }
import ./stages { Stages }

pub view BreakdownView() {
  var stage: Stage? = none
  live shown = desk.findings.filter(finding => @stage.map(it => finding.concerns(it)) else true)
  var traces = Traces {}
  live lit_rows = @traces.lit_rows(desk.findings, desk.governing)
  var being_attached: Int? = none

  // A row is known by its position, which means something else if another tab changes the text.
  task stop_attaching {
    restart on desk.source

    @being_attached = none
  }

  total = desk.newest.items.size.with_noun("requirement", "requirements")

  <Stages chosen={edit @stage}/>
  if desk.newest.items.is_empty() {
    <p class="alert warning">
      "Nothing here binds anyone. A requirement needs a word such as “shall” or “must”."
    </p>
  }
  <MarkCount/>
  <div class="paper">
    <div class="column-heads">
      <div>
        <h2>"The customer wrote"</h2>
        <Legend/>
      </div>
      <div>
        if @stage is none {
          <h2>{total}</h2>
          <p class="legend">
            "Inherited words are gray. Point at a requirement to see its source."
          </p>
        } else {
          <h2>"{@shown.sum(finding => finding.pieces.size)} of {total}"</h2>
          <button class="link legend" on.click={@stage = none}>"Show all"</button>
        }
      </div>
    </div>
    if @shown.is_empty() { <p class="empty">"This stage found nothing."</p> }
    <div>
      for finding in @shown row_height 120 {
        <Row
          finding={finding}
          traces={edit @traces}
          governs={@lit_rows.has(finding.index)}
          on.attach={@being_attached = finding.index}
        />
      }
    </div>
  </div>
  if @being_attached is some(row) {
    <TargetPicker row={row} on.close={@being_attached = none}/>
  }
}

view Legend() {
  <p class="legend">
    for ink in Ink.all {
      if ink != :plain { <span class="ink-{ink.name}">{ink.name}</span> }
    }
  </p>
}

view Row(finding: Finding, edit traces: Traces, governs: Bool, on.attach) {
  passage = finding.passage

  if passage.is_heading {
    <div class="heading-row">
      <h3 class="heading">
        <span class="clause">{passage.label}</span>
        <span class.governing={governs}>{spelling.plain_text(desk.source, passage.words)}</span>
      </h3>
      <Attachments row={finding.index} on.attach={on.attach()}/>
    </div>
  } else {
    <PassageRow
      source={desk.source}
      shows_fates={desk.has_changes}
      finding={finding}
      traces={edit @traces}
      governs={governs}
      changes={desk.changes[finding.offset..finding.offset + finding.pieces.size]}
    >
      <Splits splits={finding.splits}/>
      <Attachments row={finding.index} on.attach={on.attach()}/>
    </PassageRow>
  }
}
