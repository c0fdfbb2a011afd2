// One passage of the customer's text, beside the requirements that came of it.
import icons { Icon }
import ../analysis { Finding }
import ../highlights { Run, Traces }
import ../tracking/editions { Change, Fate }
import ../tracking/register
import ../tracking/requirements { Query }

// `changes` has an item for each of the passage's requirements. The caller keeps `traces`, since a
// requirement lights up other rows too, which may be too far off for both to be drawn.
pub view PassageRow(
  source: Str,
  finding: Finding,
  changes: [Change],
  edit traces: Traces,
  governs: Bool = false,
  shows_fates: Bool = false,
  children: view(),
) {
  live traced = @traces.piece_in(finding)

  <div class="passage" class.idle={finding.pieces.is_empty()}>
    <div class="original">
      <span class="clause">{finding.passage.label}</span>
      <div>
        <blockquote class.tracing={@traced is not none or governs}>
          for i, line in highlights.source_lines(source, finding, @traced, governs: governs) key i {
            <p style.margin-inline-start="{line.depth}rem"><Runs runs={line.runs}/></p>
          }
        </blockquote>
        children()
      </div>
    </div>
    if finding.pieces.is_empty() {
      <p class="nothing">"No binding word"</p>
    } else {
      <ul class="requirements">
        for n, piece in finding.pieces key n {
          change = changes.get(n) else continue
          <li
            on.pointerenter={@traces.pointed = (finding.index, piece)}
            on.pointerleave={@traces.pointed = none}
            class.traced={@traced == n}
          >
            <button
              class="plain id"
              aria-label="Trace {register.label(change.id)}"
              aria-pressed={@traces.pinned.get(finding.index) == piece}
              on.click={@traces.toggle_pin(finding.index, piece)}
            >
              {register.label(change.id)}
            </button>
            <div>
              <p class="wording"><Runs runs={highlights.wording_runs(source, piece)}/></p>
              <Context rows={change.requirement.context}/>
              <Queries queries={change.requirement.queries}/>
            </div>
            <span class="tags">
              if shows_fates and change.fate != :unchanged { <FateBadge fate={change.fate}/> }
              force = change.requirement.force
              if force != :mandatory { <span class="badge">{force.label}</span> }
            </span>
          </li>
        }
      </ul>
    }
  </div>
}

view Runs(runs: [Run]) {
  for i, run in runs key i {
    <span class="ink-{run.ink.name} {run.share.name}">{run.text}</span>
  }
}

pub view Context(rows: [Text], says_none: Bool = false, is_old: Bool = false) {
  if rows.is_empty() and not says_none { return }

  <dl class="context" class.old={is_old}>
    <dt>
      if is_old { "Old context" } else { "Context" }
    </dt>
    if rows.is_empty() { <dd class="muted">"None"</dd> }
    for i, words in rows key i { <dd>{words}</dd> }
  </dl>
}

pub view Queries(queries: [Query]) {
  for i, query in queries key i {
    <p class="query"><Icon name={icons.timer}/>"“{query.phrase}” is vague. {query.gap.question}"</p>
  }
}

pub view FateBadge(fate: Fate) {
  <span class="badge {tone_of(fate)}">{fate.label}</span>
}

table tone_of(fate: Fate) -> Literal {
  :reworded or :moved or :new_context => "warning"
  :added or :reinstated               => "success"
  :retired                            => "danger"
  :unchanged                          => "muted"
}
