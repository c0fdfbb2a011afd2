// What the breakdown has under each row: its mark, what it's attached to, and a way to attach it.
import icons { Icon }
import unicode
import ../desk
import ../tracking/attachments { Attachment }
import ./row_picker { RowPicker }

const longest_name = 80

// Enough of a row's words to know it by.
pub fn quoted(words: Str) -> Text { "“{unicode.truncate(words, longest_name)}”" }

pub view MarkCount() {
  <p class="mark-count">
    <Icon name={icons.flag}/>"{desk.marked.size.with_noun("row", "rows")} may govern others"
  </p>
}

pub view Attachments(row: Int, on.attach) {
  live made = desk.attached.get(row) else []

  words = desk.rows.get(row)?.words else return

  if words.is_empty() { return }

  <div class="attachments" tabindex="-1">
    if desk.marked.has(row) {
      <span class="badge warning mark"><Icon name={icons.flag}/>"May govern others"</span>
    }
    <button class="link" aria-label="Attach {quoted(words)} to…" on.click={on.attach()}>
      <Icon name={icons.paperclip}/>"Attach to…"
    </button>
    for i, attachment in @made key i {
      target = quoted(attachment.target.words)
      <p class="attachment">
        <span>"Context for {reach_of(attachment)}"</span>
        <button
          class="link"
          aria-label="Remove {quoted(words)} from {target}"
          on.click={desk.detach(attachment)}
        >
          "Remove"
        </button>
      </p>
    }
  </div>
}

// Twins have the same words, so a sentence's identifiers are given too.
fn reach_of(attachment: Attachment) -> Text {
  target = attachment.target.find_in(desk.rows) else panic("it isn't loose")
  name = quoted(attachment.target.words)
  if desk.rows[target].is_heading {
    "all under {name}"
  } else {
    "{name} ({desk.labels_in(target).join(", ")})"
  }
}

pub view TargetPicker(row: Int, on.close) {
  context = desk.rows.get(row) else return

  <RowPicker
    title="Pick what this row is context for"
    about={context.words}
    offered={attachments.rows_for(:target, row, desk.rows)}
    near={row}
    on.pick={
      desk.attach(row, value)
      on.close()
    }
    on.close={on.close()}
  />
}
