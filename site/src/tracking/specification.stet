// All that's kept for one customer's specification. Pasted text is a draft until it's issued, so
// trying a split or pasting the wrong thing uses up no identifiers.
//
// This file has the type, the rules that every change to it keeps, and the questions that can be
// asked of it. The changes themselves are in its parts.
import json { Json }
import unicode
import ../analysis
import ../reading/text_rows
import ../splitting/breakdown { Choices }
import ./attachments { Attachment, keeps_all_but, keeps_attachments }
import ./checklist { Renaming, TestLog }
import ./drafts { Draft, attached_in, found_in, has_loose }
import ./editions { Edition, Numbered }
import ./heading_numbers
import ./matching { Rulings }
import ./numbering {
  agrees, can_be_put_in_force, fits_register, is_allowed_numbering, keeps_identifiers,
  keeps_its_identifiers, needs_no_matching, number, with_in_force,
}
import ./pending { is_pending, pending_ids }
import ./register { Entry, Register }
import ./requirements { Requirement }

part specification/editing, specification/issuing, specification/saving, specification/taking_back

pub type Specification {
  pub title: Text = "",
  pub log: TestLog = TestLog {},
  pub readonly draft: Draft? = none,
  pub readonly issued: List<Edition> = [],
  pub readonly identifiers: Register = Register(),
}
  // Nothing that can be done to a specification gives a retired identifier to another requirement.
  claim every method {
    register.keeps_retired(
      old @identifiers.entries,
      @identifiers.entries,
      pending_ids(old @draft, old @issued),
    )
  }
  // Only an identifier in force becomes pending, so one that's retired stays retired.
  claim every method except [set_draft] {
    if agrees(old @issued, old @identifiers.entries) {
      every id, was in old @identifiers.entries {
        if was.is_out_of_force and is_pending(@draft, @issued, id) {
          is_pending(old @draft, old @issued, id)
        }
      }
    }
  }
  // An edition that has been issued is never altered, though the newest can be taken back.
  claim every method except [take_back] {
    every n, edition in old @issued { n < @issued.size and identical(@issued[n], edition) }
  }
  // This isn't asked of what's read from storage, so that nothing that was saved becomes
  // unreadable.
  claim every method {
    if agrees(old @issued, old @identifiers.entries) { agrees(@issued, @identifiers.entries) }
  }
  // Only the engineer takes an attachment away, or moves it to other words.
  claim every method except [detach, point, discard_draft, set_draft] {
    keeps_attachments(attached_in(old @draft, old @issued), attached_in(@draft, @issued))
  }

pub fn Specification.new() -> Specification {
  claim agrees(result.issued, result.identifiers.entries)

  Specification {}
}

// The draft, or else one that would change nothing.
pub fn Specification.working_draft(self) -> Draft { @draft else @as_issued() }

fn Specification.as_issued(self) -> Draft {
  last = @issued.last() else return Draft { text: "" }
  Draft { text: last.text, choices: last.choices, attachments: last.attachments }
}

// `found` has the working draft's requirements. If a later version of the page reads the issued
// text differently, that counts as a draft too.
pub fn Specification.has_more_to_issue(self, found: [Requirement]) -> Bool {
  @draft is not none or @in_force().map(item => item.requirement) != found
}

// The requirements of the last edition to be issued.
pub fn Specification.in_force(self) -> List<Numbered> {
  @issued.last_items(1).flat_map(last => last.items)
}

// What a taken-back edition added, while its draft stands.
pub fn Specification.pending(self) -> List<Numbered> {
  ids = pending_ids(@draft, @issued)
  (@draft?.taken_back else []).filter(item => ids.has(item.id))
}
