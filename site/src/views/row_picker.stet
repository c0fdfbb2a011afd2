// A dialog for picking one row of the text, by pointer or by typing.
import unicode
import widgets/combobox
import widgets/dialog
import ../desk
import ./attaching

// Every option is drawn, so a long text has to be searched.
const most_options = 100
const options_before = 5

// `row` is its position in the text.
data Choice { row: Int, name: Text, detail: Text }

// `offered` has the positions of the rows to pick from. A long list starts `near` one.
pub view RowPicker(title: Str, about: Str, offered: [Int], near: Int, on.pick: Int, on.close) {
  var search = ""
  live all = describe(offered)
  live matches = @all.filter(choice => choice.matches(@search))
  live options = around(@matches, near)

  <dialog.Dialog class="row-picker" aria-label={title} on.close={on.close()}>
    <hgroup><h2>{title}</h2><p>"“{about}”"</p></hgroup>
    <combobox.Combobox
      aria-label="Find a row"
      placeholder="Find by words, clause or identifier"
      popup_label="Rows"
      mode={:always_open}
      autofocus={true}
      text={@search}
      options={@options}
      on.input={@search = value}
      on.pick={on.pick(value.row)}
    >
      view row(choice) { <span>{choice.name}</span><small>{choice.detail}</small> }
    </combobox.Combobox>
    <footer>
      if @options.size < @matches.size {
        <small class="muted">
          "{@options.size} of {@matches.size} rows. Type to find another."
        </small>
      }
      <button type="button" class="ghost" on.click={on.close()}>"Cancel"</button>
    </footer>
  </dialog.Dialog>
}

fn Choice.matches(self, search: Str) -> Bool {
  (wanted, text) = (unicode.lower(search), unicode.lower("{@name} {@detail}"))
  wanted.words().all(word => text.contains(word))
}

// The headings above a row are its likeliest targets, however far off they are.
fn around(all: [Choice], near: Int) -> List<Choice> {
  start = all.partition_point(choice => choice.row < near) - options_before
  from = max(min(start, all.size - most_options), 0)
  all[..from].filter(choice => desk.rows[near].headings.has(choice.row))
    + all[from..].first_items(most_options)
}

fn describe(offered: [Int]) -> List<Choice> {
  var copies = Map<(Text, Text), Int>(), under = List.filled(desk.rows.size, 0)
  for n, row in desk.rows {
    copies.get_or_insert((row.section, row.words), 0) += 1
    for heading in row.headings { under[heading] += desk.findings[n].pieces.size }
  }

  offered.map(n => {
    (row, finding) = (desk.rows[n], desk.findings[n])
    var details = desk.labels_in(n)
    if row.is_heading {
      details.push("Heading over {under[n].with_noun("requirement", "requirements")}")
    } else if not row.section.is_empty() {
      details.push(row.section)
    }

    if copies.get((row.section, row.words)) != 1 and desk.rows.get(n - 1) is some(before) {
      details.push("after {attaching.quoted(before.words)}")
    }

    Choice {
      row: n,
      name: "{finding.passage.label} {row.words}".trim(),
      detail: details.join(" · "),
    }
  })
}
