// The last issued edition, with a result and a note for each requirement.
import icons { Icon }
import extra/data_table { DataTable, FilterOption, column }
import widgets/menus
import ../desk
import ../reading/roles { Force }
import ../reading/span { Span }
import ../tracking/checklist { Row, Status }
import ./export_menu { ExportMenu }
import ./passage { Context, Queries }

const statuses = Status.all.map(it => FilterOption { value: it.name, label: it.label })
const forces = Force.all.map(it => FilterOption { value: it.name, label: it.label })

const timings = [
  FilterOption { value: "true", label: "Vague" },
  FilterOption { value: "false", label: "Not vague" },
]

const columns = [
  column("label", "Identifier", width: 112, cell_class: "card-top"),
  column("wording", "Requirement", sortable: false, cell_class: "wrap", also_shows: [
    "clause", "context",
  ]),
  column("section", "Section", filter: true, hidden: true, width: 140),
  column("force", "Force", options: forces, hidden: true, width: 130),
  column("is_vague", "Timing", options: timings, hidden: true, width: 100),
  column("status", "Result", options: statuses, width: 172),
  column("note", "Note", sortable: false, width: 210),
]

pub view ChecklistView() {
  live table = data_table.table(desk.checklist_rows, row => row.label, columns, is_paged: false)

  if desk.open.issued.is_empty() {
    <div class="paper empty">
      <h2>"No checklist yet"</h2>
      <p>"Look over the breakdown, and then issue edition 1 to fix its identifiers."</p>
    </div>
    return
  }

  if desk.is_draft {
    <p class="alert">
      "This is edition {desk.open.issued.size}’s checklist. The draft joins it once it’s issued."
    </p>
  }
  <Progress rows={desk.checklist_rows}/>
  <div class="paper checklist">
    <DataTable table={@table} label="Checklist">
      view buttons() { <ExportMenu/> }
      view cell(row, field) {
        match field {
          "label" => <SourceButton row={row}/>
          "wording" => <Wording row={row}/>
          "status" => <Result row={row}/>
          "note" => <input
            aria-label="Note on {row.label}"
            placeholder="Test case, log…"
            value={row.note}
            on.input={desk.set_note(row.id, value)}
          />
          else => "{@table.cell_text(row, field)}"
        }
      }
    </DataTable>
  </div>
}

view Progress(rows: [Row]) {
  <div class="progress">
    <div class="meter" aria-hidden="true">
      for status in Status.all {
        <span
          class={status.name}
          style.flex-grow="{rows.count(row => row.status == status)}"
        ></span>
      }
    </div>
    <ul>
      for status in Status.all {
        <li class={status.name}>
          <b>"{rows.count(row => row.status == status)}"</b>" {status.label.lower_ascii()}"
        </li>
      }
    </ul>
  </div>
}

view SourceButton(row: Row) {
  <menus.Popover
    class="plain id"
    aria-label="Source of {row.label}"
    popup_label="Source"
    popup_class="excerpt"
  >
    view label() { {row.label} }
    <Excerpt id={row.id}/>
  </menus.Popover>
}

view Excerpt(id: Int) {
  requirement = desk.in_force.get(id) else return
  edition = desk.open.issued.last() else return

  <small class="muted">
    "Edition {desk.open.issued.size}, line {requirement.line(edition.text)}"
  </small>
  <Marked text={edition.text} spans={requirement.spans}/>
  if not requirement.context.is_empty() {
    <div class="context">
      <small class="muted">"Context"</small>
      for n, spans in requirement.context_spans key n {
        <Marked text={edition.text} spans={spans}/>
      }
    </div>
  }
}

view Marked(text: Str, spans: [Span]) {
  <p>
    for n, span in spans key n {
      if n > 0 { {text[spans[n - 1].to..span.from]} }
      <mark>{text[span.from..span.to]}</mark>
    }
  </p>
}

view Wording(row: Row) {
  <div class="duty">
    <p class="wording">{row.wording}</p>
    <Context rows={row.context}/>
    <small class="muted">"{row.clause} {row.section}"</small>
    if row.force != :mandatory { " " <span class="badge">{row.force.label}</span> }
    if desk.in_force.get(row.id) is some(requirement) { <Queries queries={requirement.queries}/> }
  </div>
}

view Result(row: Row) {
  fn toggle(status: Status) {
    desk.mark(row, if row.status == status { :untested } else { status })
  }

  <div class="verdict">
    <button
      class="small passed"
      aria-label="Pass {row.label}"
      aria-pressed={row.status == :passed}
      on.click={toggle(:passed)}
    >
      <Icon name={icons.check}/>"Pass"
    </button>
    <button
      class="small failed"
      aria-label="Fail {row.label}"
      aria-pressed={row.status == :failed}
      on.click={toggle(:failed)}
    >
      <Icon name={icons.x}/>"Fail"
    </button>
    if row.status == :retest { <span class="badge warning">"Changed since tested"</span> }
  </div>
}
