// The field for the customer's text, which also takes a file that's chosen or dropped.
import icons { Icon }
import uploads
import widgets/toasts

// `on.file` has the file's text, and `children` are more buttons.
pub view TextField(
  edit text: Text,
  file_label: Str,
  on.file: Text,
  takes_focus: Bool = false,
  children: view(),
) {
  action open_first(files: List<File>) {
    restart if running

    file = files.first() else return
    if await Files.read_text(file) is some(contents) and not contents.has(0) {
      await on.file(contents)
    } else {
      toasts.show(
        "That isn’t plain text. From Word or a PDF, copy the text and paste it.",
        kind: :error,
      )
    }
  }

  <uploads.DropZone class="text-field" on.files={open_first(value)}>
    <label>
      "The customer’s text"
      <textarea
        class="paste"
        placeholder="The system shall…"
        autofocus={takes_focus}
        value={edit @text}
        // Word copies a picture along with its text, which the drop zone would take for a file.
        on.paste={event.stop_propagation()}
      ></textarea>
    </label>
    <div class="row">
      children()
      <uploads.FileButton class="ghost" multiple={false} on.files={open_first(value)}>
        <Icon name={icons.file_up}/>{file_label}
      </uploads.FileButton>
    </div>
  </uploads.DropZone>
}
