// How a specification is saved, and how older work and backups are read.
part of specification

pub Specification is Json {
  is_saved = true
  version = 2

  fn upgrade(take old: SpecificationV1) -> Specification {
    headings = heading_numbers.found_in(old.issued.map(it => it.text) + [old.draft?.text else ""])
    last_text = old.issued.last()?.text else ""
    entries = old.identifiers.entries.map(it => {
      Entry { ..it, requirement: headings.requirement(it.requirement, last_text) }
    })

    Specification {
      title: old.title,
      log: headings.log(old.log),
      draft: old.draft.map(it => headings.draft(it)),
      issued: old.issued.map(it => headings.edition(it)),
      identifiers: register.restored(entries),
    }
  }
}

// In this version, a Markdown heading's number was part of its name.
data SpecificationV1 {
  title: Text = "",
  log: TestLog = TestLog {},
  draft: Draft? = none,
  issued: List<Edition> = [],
  identifiers: Register = Register(),
}

pub SpecificationV1 is Json

// A file may have been edited by hand, so its editions have to agree with its register.
pub fn from_backup(text: Str) -> Specification? {
  claim if result is some(it) { agrees(it.issued, it.identifiers.entries) }

  restored = try json.try_decode<Specification>(text)
  entries = restored.identifiers.entries
  is_sound = restored.issued.all(edition => {
    edition.items.all(
      item => 0 <= item.id < entries.size and item.requirement.lies_in(edition.text)
    )
  })

  if not is_sound or not fits_register(restored.issued.last()?.items else [], entries) {
    return none
  }

  if restored.working_draft().text.is_blank() { none } else { restored }
}
