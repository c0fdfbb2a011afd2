import ../analysis
import ../desk
import ../samples/samples
import ../tracking/editions { Change }
import ../tracking/requirements
import ./passage { PassageRow }

const example = "If the link is not restored, the gateway shall close the session, log the time, the peer and the cause, and alert the operator promptly."

pub view Welcome() {
  var text = ""

  <main class="sheet welcome">
    <hgroup>
      <h1>"One sentence. " <em>"Five obligations."</em></h1>
      <p>
        "Paste a customer’s specification, and get a numbered checklist to test against. "
        "When they send the next edition, the numbers stay put."
      </p>
    </hgroup>
    <Example/>
    <form on.submit={desk.start("", @text)}>
      <label>
        "The customer’s text"
        <textarea class="paste" placeholder="The system shall…" value={edit @text}></textarea>
      </label>
      <div class="row">
        <button class="primary" disabled={@text.is_blank()}>"Break it down"</button>
        <button type="button" on.click={desk.start("", samples.first)}>"Try a sample"</button>
        <small class="muted end">"Nothing leaves this browser."</small>
      </div>
    </form>
  </main>
}

view Example() {
  live findings = analysis.analyze(example, Map())
  live found = requirements.gather(example, @findings)
  live changes = List.filled_by(@found.size, id => Change {
    id,
    fate: :unchanged,
    requirement: @found[id],
    before: none,
  })

  <figure class="paper">
    <PassageRow source={example} finding={@findings[0]} changes={@changes}/>
    <figcaption>"Point at a requirement to see the words that it came from."</figcaption>
  </figure>
}
