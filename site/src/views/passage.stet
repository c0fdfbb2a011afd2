// One passage of the customer's text, beside the requirements that came of it.
import icons { Icon }
import ../analysis { Finding }
import ../highlights { Run }
import ../tracking/editions { Change, Fate }
import ../tracking/register
import ../tracking/requirements { Query }

// `changes` has an item for each of the passage's requirements.
pub view PassageRow(
  source: Str,
  finding: Finding,
  changes: [Change],
  shows_fates: Bool = false,
  children: view(),
) {
  var pointed: Int? = none
  var pinned: Int? = none
  live traced = if @pointed is none { @pinned } else { @pointed }

  task let_go {
    restart on finding.pieces

    (@pointed, @pinned) = (none, none)
  }

  <div class="passage" class.idle={finding.pieces.is_empty()}>
    <div class="original">
      <span class="clause">{finding.passage.label}</span>
      <div>
        <blockquote class.tracing={@traced is not none}>
          for i, line in highlights.source_lines(source, finding, @traced) key i {
            <p style.margin-inline-start="{line.depth}rem"><Runs runs={line.runs}/></p>
          }
        </blockquote>
        children()
      </div>
    </div>
    if finding.pieces.is_empty() {
      <p class="nothing">"No binding word"</p>
    } else {
      <ul class="requirements">
        for n, piece in finding.pieces key n {
          change = changes.get(n) else continue
          <li
            on.pointerenter={@pointed = n}
            on.pointerleave={@pointed = none}
            class.traced={@traced == n}
          >
            <button
              class="plain id"
              aria-label="Trace {register.label(change.id)}"
              aria-pressed={@pinned == n}
              on.click={@pinned = if @pinned == n { none } else { n }}
            >
              {register.label(change.id)}
            </button>
            <div>
              <p class="wording"><Runs runs={highlights.wording_runs(source, piece)}/></p>
              <Context rows={change.requirement.context}/>
              <Queries queries={change.requirement.queries}/>
            </div>
            <span class="tags">
              if shows_fates and change.fate != :unchanged { <FateBadge fate={change.fate}/> }
              force = change.requirement.force
              if force != :mandatory { <span class="badge">{force.label}</span> }
            </span>
          </li>
        }
      </ul>
    }
  </div>
}

view Runs(runs: [Run]) {
  for i, run in runs key i {
    <span class="ink-{run.ink.name} {run.share.name}">{run.text}</span>
  }
}

pub view Context(rows: [Text], says_none: Bool = false, is_old: Bool = false) {
  if rows.is_empty() and not says_none { return }

  <dl class="context" class.old={is_old}>
    <dt>if is_old { "Old context" } else { "Context" }</dt>
    if rows.is_empty() { <dd class="muted">"None"</dd> }
    for i, words in rows key i { <dd>{words}</dd> }
  </dl>
}

pub view Queries(queries: [Query]) {
  for i, query in queries key i {
    <p class="query"><Icon name={icons.timer}/>"“{query.phrase}” is vague. {query.gap.question}"</p>
  }
}

pub view FateBadge(fate: Fate) {
  <span class="badge {tone_of(fate)}">{fate.label}</span>
}

table tone_of(fate: Fate) -> Literal {
  :reworded or :moved or :new_context => "warning"
  :added or :reinstated               => "success"
  :retired                            => "danger"
  :unchanged                          => "muted"
}
