// Draws an engineer's sessions, and compares them with a plain model that never reads a text.
import json
import ../analysis
import ./helpers { between, checklist_of, loose_in }
import ./specification { Specification }

type Two = Int where 0 <= it <= 1
type Item = chapter(Two) | subchapter(Two) | note(Two) | duty(Two)

type Step =
  | insert(u8, Item)
  | delete(u8)
  | lay_out(u8)
  | attach(u8, u8)
  | switch_off(u8)
  | drop_loose
  | issue
  | pass_all
  | discard
  | take_back

fn Item.words(self) -> Text {
  match self {
    :chapter(n) => "Unit{n}"
    :subchapter(n) => "Part{n}"
    :note(n) => "Mode é{n} is on."
    :duty(n) => "Fan{n} shall log the task and halt."
  }
}

// `links` has the positions of each attachment's rows, and `loose` counts the others.
data Model {
  items: List<Item> = [:chapter(0), :note(0), :duty(0), :subchapter(0), :duty(1), :chapter(1)],
  layout: u8 = 0,
  links: List<(Int, Int)> = [],
  loose: Int = 0,
}

// A layout has its own clause numbers, and may wrap each sentence or break the page inside it.
fn Model.text(self) -> Text {
  var text = "", chapter: Int = @layout % 5
  gap = [" is ", "\nis ", "\r\nPage 2\r\nis "][@layout % 3]
  for n, item in @items {
    if item is :chapter(_) { chapter += 1 }
    number = if item is :chapter(_) { "{chapter}" } else { "{chapter}.{n + 1}" }
    text.add("{number} {item.words().replace(" is ", gap)}\n\n")
  }

  text
}

fn Model.above(self, n: Int) -> List<Int> {
  chapter = @items[..n + 1].find_last_where(it => it is :chapter(_))
  last = @items[..n + 1].find_last_where(it => it is :chapter(_) | :subchapter(_))
  [chapter, if last == chapter { none } else { last }].filter_map(it => it)
}

fn Model.likes(self, other: Model, n: Int) -> List<Int> {
  List.filled_by(@items.size, at => at).filter(at => {
    @items[at] == other.items[n]
      and @above(at).map(it => @items[it]) == other.above(n).map(it => other.items[it])
  })
}

fn Model.revised(self, next: Model) -> Model {
  if next.text() == @text() { return next }
  links = @links.filter_map(((context, target)) => {
    are_single = [context, target].all(n => @likes(self, n).size == 1 == next.likes(self, n).size)
    if are_single { (next.likes(self, context)[0], next.likes(self, target)[0]) } else { none }
  })

  Model { ..next, links, loose: @loose + @links.size - links.size }
}

fn Model.context_of(self, n: Int) -> List<Text> {
  List
    .filled_by(@items.size, at => at)
    .filter(at => at != n and (@above(n) + [n]).any(target => @links.has((at, target))))
    .map(at => @items[at].words())
}

fn expect_same(kept: Specification, model: Model) {
  expect loose_in(kept).size == model.loose
  if model.loose > 0 { return }
  var issued = kept
  issued.issue()
  edition = issued.issued.last() else panic("nothing was loose")
  for finding in analysis.analyze(edition.text, edition.choices) {
    for item in edition.items[finding.offset..].first_items(finding.pieces.size) {
      expect item.requirement.context == model.context_of(finding.index)
      expect item.requirement.context == item.requirement.context_spans.map(spans => {
        spans.map(it => edition.text[it.from..it.to].replace("\n", " ")).join(" ")
      })
    }
  }
}

test "context, loose attachments and passes are what the model says" (steps: List<Step>) {
  var model = Model { links: [(1, 0), (0, 4)] }, editions = List<Model>()
  var kept = helpers.drafted(model.text()), passed = List<(Int, Text, Text, List<Text>)>()
  for (context, target) in model.links { kept.attach(between(kept, context, target)) }
  for step in steps.first_items(12) {
    var next = copy model
    size = model.items.size
    match step {
      :insert(at, item) => next.items.insert(at % (size + 1), item)
      :delete(at) => if size > 1 { _ = next.items.remove(at % size) }
      :lay_out(layout) => next.layout = layout
      :attach(from, to) => {
        link: (Int, Int) = (from % size, to % size)
        target = model.items[link.1]
        if target is :note(_) or (target is :duty(_) and link.0 == link.1) { continue }
        kept.attach(between(kept, link.0, link.1))
        if not next.links.has(link) { next.links.push(link) }
      }
      :switch_off(at) => for split in analysis.analyze(model.text(), Map())[at % size].splits {
        kept.choose(split.key, false)
      }
      :drop_loose => if loose_in(kept).first() is some(it) {
        kept.detach(it)
        next.loose -= 1
      }
      :issue => {
        before = copy kept
        kept.issue()
        if model.loose > 0 { expect kept == before }
        if kept.issued.size > editions.size { editions.push(model) }
      }
      :pass_all => for row in checklist_of(kept) {
        kept.log.mark(row, :passed)
        passed.push((row.id, row.wording, row.section, row.context))
      }
      :discard => if editions.last() is some(it) {
        kept.discard_draft()
        (model, next) = (it, copy it)
      }
      :take_back => {
        if kept.draft is none { _ = editions.pop() }
        kept.take_back()
        expect kept.issued.map(it => it.text) == editions.map(it => it.text())
      }
    }

    model = model.revised(next)
    kept.paste(model.text())
    expect_same(kept, model)
    for row in checklist_of(kept) {
      if row.status == :passed {
        expect passed.has((row.id, row.wording, row.section, row.context))
      }
    }
  }

  expect specification.from_backup(json.encode(kept)) == kept
}
