// The text that's being worked on, with all that the engineer has said about it. It uses up no
// identifiers until it's issued.
import json { Json }
import ../analysis
import ../reading/text_rows
import ../splitting/breakdown { Choices }
import ./attachments { Attachment }
import ./editions { Edition, Numbered }
import ./matching { Rulings }
import ./requirements { Requirement }

pub data Draft is Json {
  text: Text,
  choices: Choices = Map(),
  rulings: Rulings = Map(),
  attachments: List<Attachment> = [],
  // If it's an edition that was taken back, that edition's requirements with their identifiers.
  // Those that no other edition has are pending, as pending.stet says.
  taken_back: List<Numbered> = [],
  // Whether a match has been overruled since it was taken back. If so, it's matched afresh, even if
  // its requirements are the same.
  is_overruled: Bool = false,
}

pub fn has_loose(draft: Draft) -> Bool {
  if draft.attachments.is_empty() { return false }
  rows = text_rows.read(draft.text)
  draft.attachments.any(it => it.link_in(rows) is none)
}

pub fn found_in(draft: Draft) -> List<Requirement> {
  (findings, rows) = (analysis.analyze(draft.text, draft.choices), text_rows.read(draft.text))
  requirements.gather(draft.text, findings, rows, attachments.governing(draft.attachments, rows))
}

// The attachments that the next edition would have.
pub spec fn attached_in(draft: read Draft?, issued: [Edition]) -> [Attachment] {
  if draft is some(it) { return it.attachments }
  last = issued.last() else return []
  last.attachments
}
