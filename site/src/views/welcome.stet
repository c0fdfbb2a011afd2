import widgets/toasts
import ../analysis
import ../desk
import ../highlights { Traces }
import ../samples/samples
import ../tracking/editions { Change }
import ../tracking/requirements
import ../tracking/specification
import ./passage { PassageRow }
import ./text_field { TextField }

const example = "If the link is not restored, the gateway shall close the session, log the time, the peer and the cause, and alert the operator promptly."

pub view Welcome() {
  var text = ""

  fn take_file(contents: Str) {
    if not contents.starts_with("\{") {
      @text = contents
    } else if specification.from_backup(contents) is some(restored) {
      desk.add(restored)
    } else {
      toasts.show("That backup can’t be read.", kind: :error)
    }
  }

  <main class="sheet welcome">
    <hgroup>
      <h1>"One sentence. " <em>"Five obligations."</em></h1>
      <p>
        "Paste a customer’s specification, and get a numbered checklist to test against. "
        "When they send the next edition, the numbers stay put. Nothing leaves this browser."
      </p>
    </hgroup>
    <Example/>
    <form on.submit={desk.start("", @text)}>
      <TextField
        text={edit @text}
        file_label="Open a text file or a backup"
        on.file={take_file(value)}
      >
        <button class="primary" disabled={@text.is_blank()}>"Break it down"</button>
        <button type="button" on.click={desk.start("", samples.first)}>"Try a sample"</button>
      </TextField>
    </form>
  </main>
}

view Example() {
  var traces = Traces {}
  live findings = analysis.analyze(example, Map())
  live found = requirements.as_proposed(example)
  live changes = List.filled_by(@found.size, id => Change {
    id,
    fate: :unchanged,
    requirement: @found[id],
    before: none,
  })

  <figure class="paper">
    <PassageRow source={example} finding={@findings[0]} changes={@changes} traces={edit @traces}/>
    <figcaption>"Point at a requirement to see the words that it came from."</figcaption>
  </figure>
}
