// The attachments that couldn't be carried over, for the engineer to point at new rows or drop.
import ../desk
import ../tracking/attachments { Attachment, Side }
import ./attaching { quoted }
import ./row_picker { RowPicker }

pub view LooseList() {
  var pointing: (Attachment, Side)? = none

  // What was asked about may be gone if another tab changes the draft.
  task stop_pointing {
    restart on desk.loose, desk.source

    @pointing = none
  }

  if desk.loose.is_empty() { return }

  <section class="paper loose" aria-label="Loose attachments" tabindex="-1">
    <hgroup>
      <h2>{desk.loose.size.with_noun("loose attachment", "loose attachments")}</h2>
      <p>"The text has changed under these, so they give no context."</p>
    </hgroup>
    <ul>
      for i, attachment in desk.loose key i {
        <li>
          for side in Side.all {
            <EndLine attachment={attachment} side={side} on.point={@pointing = (attachment, side)}/>
          }
          <button
            class="small"
            aria-label="Drop {name_of(attachment)}"
            on.click={desk.detach(attachment)}
          >
            "Drop"
          </button>
        </li>
      }
    </ul>
  </section>
  if @pointing is some((attachment, side)) {
    other = attachment.end(side.other()).find_in(desk.rows)
    <RowPicker
      title="Pick the row that takes this one’s place"
      about={attachment.end(side).words}
      offered={attachments.rows_for(side, other, desk.rows)}
      near={other else 0}
      on.pick={
        desk.point(attachment, side, value)
        @pointing = none
      }
      on.close={@pointing = none}
    />
  }
}

fn name_of(attachment: Attachment) -> Text {
  "{quoted(attachment.context.words)} for {quoted(attachment.target.words)}"
}

view EndLine(attachment: Attachment, side: Side, on.point) {
  end = attachment.end(side)
  is_lost = end.find_in(desk.rows) is none

  <div class="loose-end">
    <b>
      if side == :context { "Context" } else { "Attached to" }
    </b>
    <p>
      <q>{end.words}</q>
      <small class="muted">
        if not end.section.is_empty() { "{end.section} · " }
        if is_lost { "Needs a row of the new text" } else { "Found in the new text" }
      </small>
    </p>
    <button
      class="small"
      class.ghost={not is_lost}
      aria-label="Point the {side.name} of {name_of(attachment)}"
      on.click={on.point()}
    >
      if is_lost { "Point at a row…" } else { "Point elsewhere…" }
    </button>
  </div>
}
