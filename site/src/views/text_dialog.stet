// Takes the text of a revised edition, or a correction to the draft's.
import widgets/dialog
import widgets/toasts
import ../desk
import ../samples/samples
import ./text_field { TextField }

pub view TextDialog(on.revise, on.close) {
  var is_revision = not desk.is_draft
  var text = if desk.is_draft { "{desk.source}" } else { "" }
  var title = copy desk.open.title
  var seen = "{desk.source}"

  action save() {
    skip if running

    if desk.source != @seen and desk.open.draft is not none {
      question = "Replace the text that another tab has saved?"
      if not await dialog.confirm(question, accept: "Replace", decline: "Keep editing") { return }
    }

    desk.revise(@title, @text)
    if not desk.is_draft {
      toasts.show("The text is the same as edition {desk.newest_number}.")
    } else if @is_revision {
      await on.revise()
    }

    await on.close()
  }

  action cancel() {
    skip if running

    is_untouched = @text.is_blank() or @text == desk.source
    if is_untouched
        or await dialog.confirm(
          "Throw this text away?",
          accept: "Throw away",
          decline: "Keep editing",
        ) {
      await on.close()
    }
  }

  heading = if @is_revision { "Paste a revised edition" } else { "Edit the draft" }

  <dialog.AlertDialog class="text-dialog" aria-label={heading} on.close={cancel()}>
    <form on.submit={save()}>
      <hgroup>
        <h2>{heading}</h2>
        <p>"Give the whole text. No identifier is fixed or retired until you issue it."</p>
      </hgroup>
      <label>"Title" <input value={edit @title}/></label>
      <TextField
        text={edit @text}
        file_label="Open a text file"
        takes_focus={true}
        on.file={@text = value}
      >
        if @text.is_blank() {
          <button type="button" on.click={@text = desk.source}>
            "Start from the current text"
          </button>
          if desk.source == samples.first {
            <button type="button" on.click={@text = samples.second}>
              "Use the sample’s revision"
            </button>
          }
        }
      </TextField>
      <footer>
        <button type="button" class="ghost" on.click={cancel()}>"Cancel"</button>
        <button class="primary" disabled={@text.is_blank()}>"Break it down"</button>
      </footer>
    </form>
  </dialog.AlertDialog>
}
