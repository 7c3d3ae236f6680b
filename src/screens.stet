// What the console shows. A reply ends with one line that starts with OK or ERR. Any lines before
// that are indented, so a name can't be mistaken for the end of a reply.
import unicode
import ./cover { Cover, Layer }
import ./plan { Plan }
import ./protocol { Verb }
import ./refusal { Refusal }
import ./scan { Stretch }
import ./season_basis { SeasonPreview }
import ./settlement { Settlement }
import ./state { Season, StormSummary }
import ./study { Choice, Study }
import ./units { Entry, Money, Name, WindowHours, show }

pub fn ok(summary: Str) -> Text { "OK {summary}\n" }

pub fn refused(refusal: Refusal) -> Text { "ERR {refusal.reason.name}: {refusal.message}\n" }

pub fn closing(why: Str) -> Text { "ERR closing: {why}\n" }

pub const unfinished_line = "the last line had no line ending, so it wasn't carried out"
pub const unfinished_batch = "the batch had no complete END line, so none of it was entered"

// Lines up the rows. The first `label_columns` are aligned left, and the figures after them right.
fn grid(rows: [List<Text>], label_columns: Size = 1) -> Text {
  alignments = List.filled_by(rows[0].size, column => {
    if column < label_columns { unicode.Align.left } else { unicode.Align.right }
  })

  var text = ""
  for line in unicode.format_table(rows, alignments).lines() { text.add("  {line}\n") }

  text
}

pub fn help() -> Text {
  rows: List<List<Text>> = Verb.all.map(verb => [verb.usage(), verb.purpose])
  grid(rows, label_columns: 2) + ok("commands can be in either case")
}

pub fn season_in_use(name: Name, season: Season) -> Text {
  ok("using season {name}, with {season.window_hours}-hour events")
}

pub fn seasons(listed: [(Name, Season)]) -> Text {
  var rows: List<List<Text>> = [["season", "event hours"]]
  for (name, season) in listed { rows.push([name, "{season.window_hours}"]) }

  grid(rows) + ok(listed.size.with_noun("season", "seasons"))
}

pub fn layer_added(layer: Layer) -> Text {
  ok("layer {layer.name} pays up to {show(layer.event_limit())} an event")
}

pub fn cover(shown: Cover) -> Text {
  var rows: List<List<Text>> = [
    ["layer", "threshold", "ceiling", "event limit", "yearly limit", "left"],
  ]
  for layer in shown.layers {
    rows.push([
      layer.name,
      show(layer.threshold),
      show(layer.ceiling),
      show(layer.event_limit()),
      show(layer.yearly_limit),
      show(layer.left()),
    ])
  }

  grid(rows) + ok("{show(shown.layers.sum(layer => layer.left()))} of cover is left")
}

pub fn losses_entered(added: Int, sent: Int) -> Text {
  ok("entered {added.with_noun("loss", "losses")}, and already had {sent - added}")
}

pub fn losses(entries: [Entry]) -> Text {
  var rows: List<List<Text>> = [["reference", "hour", "amount"]]
  for entry in entries {
    rows.push([entry.reference, "{entry.loss.hour}", show(entry.loss.amount)])
  }

  total = entries.sum(entry => entry.loss.amount)
  grid(rows) + ok("{entries.size.with_noun("loss", "losses")} of {show(total)} in all")
}

pub fn storms(summaries: [StormSummary]) -> Text {
  var rows: List<List<Text>> = [["storm", "hours", "losses", "loss", "recovered", "retained"]]
  var recovered = Money(0), retained = Money(0), open = Money(0)
  for storm in summaries {
    var row: List<Text> = [
      storm.name,
      "{storm.earliest_hour}-{storm.latest_hour}",
      "{storm.losses}",
      show(storm.total),
    ]
    if storm.split is some(split) {
      row.append([show(split.recovered), show(split.retained)])
      recovered += split.recovered
      retained += split.retained
    } else {
      row.append(["open", "open"])
      open += storm.total
    }

    rows.push(row)
  }

  entered = summaries.sum(storm => storm.total)
  totals = "{show(recovered)} recovered, {show(retained)} retained and {show(open)} open"
  grid(rows) + ok("{totals}, of {show(entered)} entered")
}

pub fn report(storm: Name, season: Season, settled: Settlement) -> Text {
  grid(event_rows(settled, season.window_hours, season.cover.layers))
    + ok("{storm} recovered {show(settled.recovered())} and retained {show(settled.retained())}")
}

// A row for each event and a column for each layer.
fn event_rows(settled: Settlement, window_hours: WindowHours, layers: [Layer]) -> List<List<Text>> {
  [heading(layers)] + window_rows(settled, window_hours, layers) + [total_row([settled], layers)]
}

fn heading(layers: [Layer]) -> List<Text> {
  var row: List<Text> = ["hours", "loss"]
  for layer in layers { row.push(layer.name) }

  row + ["recovered", "retained"]
}

fn window_rows(
  settled: Settlement,
  window_hours: WindowHours,
  layers: [Layer],
) -> List<List<Text>> {
  var rows = List<List<Text>>()
  for event in settled.events {
    hours = "{event.start}-{event.start + window_hours - 1}"
    rows.push(money_row(hours, event.loss, event.payouts, event.retained))
  }

  nothing = List.filled(layers.size, Money(0))
  rows.push(money_row("outside", settled.outside, nothing, settled.outside))
  rows
}

fn total_row(settlements: [Settlement], layers: [Layer]) -> List<Text> {
  loss = settlements.sum(settled => settled.events.sum(event => event.loss) + settled.outside)
  payouts = List.filled_by(layers.size, i => {
    settlements.sum(settled => settled.events.sum(event => event.payouts[i]))
  })

  money_row("total", loss, payouts, settlements.sum(settled => settled.retained()))
}

fn cover_left_row(layers: [Layer]) -> List<Text> {
  label: List<Text> = ["cover left", ""]
  label + layers.map(layer => show(layer.left()))
}

fn verdict(is_best: Bool, at_most: Money) -> Text {
  if is_best { return "the best" }
  "the best found; the search was cut short, and none can recover over {show(at_most)}"
}

fn money_row(label: Str, loss: Money, payouts: [Money], retained: Money) -> List<Text> {
  var row: List<Text> = [label, show(loss)]
  row + payouts.map(payout => show(payout)) + [show(payouts.sum()), show(retained)]
}

// ## Event mode

fn breakdown(study: Study, choice: Choice) -> Text {
  preview = study.basis.preview(choice.windows)
  layers = preview.cover_after.layers
  grid(event_rows(preview.settlement, choice.windows.hours, layers) + [cover_left_row(layers)])
}

fn warning(is_stale: Bool) -> Str {
  if is_stale { "  stale: these figures are out of date\n" } else { "" }
}

fn outcome(choice: Choice) -> Text {
  "choice {choice.number} recovers {show(choice.recovered)} and retains {show(choice.retained)}"
}

fn against_first(study: Study, choice: Choice) -> Text {
  difference = choice.recovered - study.choices[0].recovered
  "{if difference > 0 { "+" } else { "" }}{show(difference)}"
}

pub fn best(study: Study) -> Text {
  choice = study.choices[0]
  breakdown(study, choice)
    + ok("{outcome(choice)} ({verdict(study.has_found_best(), study.at_most)})")
}

pub fn tried(study: Study, choice: Choice, is_stale: Bool) -> Text {
  comparison = "{against_first(study, choice)} recovered against choice 1"
  breakdown(study, choice) + warning(is_stale) + ok("{outcome(choice)} ({comparison})")
}

pub fn confirmed(storm: Name, choice: Choice) -> Text { ok("confirmed {storm}: {outcome(choice)}") }

// A longer list of starts would push the figures off the screen.
const max_starts_listed = 8

pub fn choices(study: Study, is_stale: Bool) -> Text {
  var rows: List<List<Text>> = [["choice", "starts", "recovered", "retained", "against 1"]]
  for choice in study.choices {
    starts = choice.windows.starts
    var listed = starts.first_items(max_starts_listed).map(start => "{start}").join(" ")
    if starts.is_empty() { listed = "none" }
    if starts.size > max_starts_listed { listed.add(" and {starts.size - max_starts_listed} more") }
    rows.push([
      "{choice.number}",
      listed,
      show(choice.recovered),
      show(choice.retained),
      against_first(study, choice),
    ])
  }

  grid(rows, label_columns: 2)
    + warning(is_stale)
    + ok("{study.choices.size.with_noun("choice", "choices")} for {study.storm}")
}

const bar_width = 30

pub fn chart(stretches: [Stretch], is_stale: Bool) -> Text {
  // A storm with no loss above zero has no start to chart.
  most = stretches.map(stretch => stretch.recovered).max() else Money(0)
  var rows: List<List<Text>> = [["start", "loss", "recovered"]]
  for stretch in stretches {
    starts = if stretch.first == stretch.last {
      "{stretch.first}"
    } else {
      "{stretch.first}-{stretch.last}"
    }

    rows.push([starts, show(stretch.loss), show(stretch.recovered), bar(stretch.recovered, most)])
  }

  grid(rows) + warning(is_stale) + ok("one window alone recovers up to {show(most)}")
}

// This rounds up, so that any recovery at all can be seen.
fn bar(value: Money, most: Money) -> Text {
  if value == 0 { return "" }
  "#".repeat((value.units * bar_width).ceil_div(most.units))
}

// ## Plans

fn plan_outcome(shown: Plan) -> Text {
  "the plan recovers {show(shown.choice.recovered)} and retains {show(shown.choice.retained)}"
}

fn with_cell(take row: List<Text>, column: Size, cell: Str) -> List<Text> {
  row.insert(column, cell)
  row
}

// A plan's table can have two million cells and take 80 MB, which is more than a server may have to
// spare. So each row is made once to measure it, and again when its page is printed.
pub type PlanPages { preview: SeasonPreview, widths: List<Size>, next_section: Size = 0 }

const page_size = 256 << 10

// The sections of the table are its heading, each of its storms, and its totals.
fn plan_section(shown: Plan, preview: SeasonPreview, section: Size) -> List<List<Text>> {
  layers = preview.cover_after.layers
  if section == 0 { return [with_cell(heading(layers), 0, "storm")] }

  settled = preview.settlements.get(section - 1) else {
    total = total_row(preview.settlements, layers)
    return [with_cell(total, 1, ""), with_cell(cover_left_row(layers), 1, "")]
  }

  storm = shown.basis.storms[section - 1].name
  window_rows(settled, shown.basis.window_hours, layers).map(row => with_cell(row, 0, storm))
}

fn section_count(shown: Plan) -> Size { shown.basis.storms.size + 2 }

pub fn PlanPages.new(shown: Plan) -> PlanPages {
  preview = shown.basis.preview(shown.choice.windows)
  var widths = List<Size>()
  for section in 0..section_count(shown) {
    for row in plan_section(shown, preview, section) {
      widths.grow_to(row.size, 0)
      for column, cell in row { widths[column] = max(widths[column], cell.size) }
    }
  }

  PlanPages { preview, widths }
}

// Returns none once the reply is complete.
pub fn PlanPages.next_page(edit self, shown: Plan) -> Text? {
  if @next_section == section_count(shown) { return none }

  var page = ""
  while page.size < page_size and @next_section < section_count(shown) {
    for row in plan_section(shown, @preview, @next_section) {
      for column, cell in row {
        width = @widths[column]
        page.add("  {if column < 2 { cell.pad_end(width) } else { cell.pad_start(width) }}")
      }

      page.add("\n")
    }

    @next_section += 1
  }

  if @next_section < section_count(shown) { page } else { page + planned(shown) }
}

fn planned(shown: Plan) -> Text {
  gain = "{show(shown.choice.recovered - shown.storm_by_storm)} more than storm by storm"
  ok("{plan_outcome(shown)}, {gain} ({verdict(shown.is_best(), shown.at_most)})")
}

pub fn booked(shown: Plan) -> Text {
  ok("booked {shown.basis.storms.size.with_noun("storm", "storms")}: {plan_outcome(shown)}")
}
