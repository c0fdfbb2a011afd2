// The whole text and its requirements, side by side.
import ../analysis { Finding }
import ../desk
import ../reading/quoting
import ./passage { PassageRow }

pub view BreakdownView() {
  <div class="paper">
    <div class="column-heads">
      <h2>"The customer wrote"</h2>
      <h2>{desk.newest.items.size.with_noun("requirement", "requirements")}</h2>
    </div>
    <div>
      for finding in desk.findings row_height 120 { <Row finding={finding}/> }
    </div>
  </div>
}

view Row(finding: Finding) {
  passage = finding.passage

  if passage.is_heading {
    <h3 class="heading">
      <span class="clause">{passage.label}</span>{quoting.plain_text(desk.source, passage.words)}
    </h3>
  } else {
    <PassageRow
      key={finding.pieces.size}
      source={desk.source}
      finding={finding}
      changes={desk.changes[finding.offset..finding.offset + finding.pieces.size]}
    />
  }
}
