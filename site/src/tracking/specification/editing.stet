// What the engineer can do to a draft. Any of these starts one, and undoing them all ends it.
part of specification

fn Specification.set_draft(edit self, draft: Draft) {
  @draft = if (Draft { ..draft, taken_back: [], is_overruled: false }) == @as_issued() {
    none
  } else {
    draft
  }
}

pub fn Specification.paste(edit self, text: Str) {
  var draft = @working_draft()
  if text != draft.text and not draft.attachments.is_empty() {
    (before, after) = (text_rows.read(draft.text), text_rows.read(text))
    draft.attachments = attachments.in_order(attachments.carry(draft.attachments, before, after))
  }

  @set_draft(Draft { ..draft, text })
}

const longest_title = 60
const heading_marks = ascii_set("# \t\r")

// With no title, it goes by the start of its text.
pub fn Specification.rename(edit self, title: Str) {
  first_line = "{@working_draft().text.trim().cut('\n').0.trim_chars(heading_marks)}"
  @title = if not title.is_blank() {
    title.trim()
  } else {
    unicode.truncate(first_line, longest_title)
  }
}

// A choice of none leaves the split as it was proposed.
pub fn Specification.choose(edit self, split: Str, choice: Bool?) {
  var draft = @working_draft()
  if choice is some(is_wanted) {
    draft.choices[split] = is_wanted
  } else {
    _ = draft.choices.swap_remove(split)
  }

  @set_draft(draft)
}

pub fn Specification.attach(edit self, attachment: Attachment) {
  claim @working_draft().attachments.has(attachment)
  claim every was in (old @working_draft()).attachments { @working_draft().attachments.has(was) }

  draft = @working_draft()
  if draft.attachments.has(attachment) { return }
  @set_draft(Draft { ..draft, attachments: attachments.in_order(draft.attachments + [attachment]) })
}

// Puts `now` in the place of a loose attachment. If it still lacks a row, it may look just like
// another that's meant for a different one, so both are kept.
pub fn Specification.point(edit self, was: Attachment, now: Attachment) {
  claim @working_draft().attachments.has(now)
    and keeps_all_but(was, (old @working_draft()).attachments, @working_draft().attachments)

  var draft = @working_draft()
  lacks_row = now.context.at is none or now.target.at is none
  if lacks_row and draft.attachments.find(was) is some(n) {
    draft.attachments[n] = now
    @set_draft(draft)
  } else {
    @detach(was)
    @attach(now)
  }
}

// Removes an attachment, or drops one that's loose.
pub fn Specification.detach(edit self, attachment: Attachment) {
  claim keeps_all_but(attachment, (old @working_draft()).attachments, @working_draft().attachments)

  var draft = @working_draft()
  _ = draft.attachments.remove(draft.attachments.find(attachment) else return)
  @set_draft(draft)
}

// Rules that a requirement has this identifier, or with none, that it's a new one. `key` is from
// `matching.ruling_key`.
pub fn Specification.rule(edit self, key: Str, id: Int?) {
  claim @working_draft().rulings.get(key) == some(id)
  claim @working_draft().text == (old @working_draft()).text

  var draft = @working_draft()
  draft.rulings.retain((_, other) => other is none or other != id)
  draft.rulings[key] = id
  draft.is_overruled = not draft.taken_back.is_empty()
  @draft = draft
}

pub fn Specification.discard_draft(edit self) { @draft = none }
