import ../reading/text_rows
import ./attachments { Attachment }
import ./checklist { Row, Status }
import ./specification { Specification }

pub fn drafted(text: Str) -> Specification {
  var kept = Specification()
  kept.paste(text)
  kept
}

// Each text has been issued in turn.
pub fn after(texts: [Str]) -> Specification {
  var kept = Specification()
  for text in texts {
    kept.paste(text)
    kept.issue()
  }

  kept
}

// `context` and `target` are positions among the rows of the working draft.
pub fn between(kept: Specification, context: Int, target: Int) -> Attachment {
  rows = text_rows.read(kept.working_draft().text)
  Attachment {
    context: attachments.end_at(rows[context]),
    target: attachments.end_at(rows[target]),
  }
}

pub fn attach(edit kept: Specification, context: Int, target: Int) {
  kept.attach(between(kept, context, target))
}

pub fn loose_in(kept: Specification) -> List<Attachment> {
  draft = kept.working_draft()
  attachments.loose(draft.attachments, text_rows.read(draft.text))
}

// The checklist of the last edition to be issued.
pub fn checklist_of(kept: Specification) -> List<Row> { checklist.rows(kept.in_force(), kept.log) }

// Records a result for the checklist's row at a position.
pub fn mark(edit kept: Specification, at: Int, status: Status) {
  kept.log.mark(checklist_of(kept)[at], status)
}

pub fn pass_all(edit kept: Specification) {
  for row in checklist_of(kept) { kept.log.mark(row, :passed) }
}
