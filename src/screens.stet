// What the console shows. A reply ends with one line that starts with OK or ERR. Any lines before
// that are indented, so a name can't be mistaken for the end of a reply.
import unicode
import ./cover { Cover, Layer }
import ./protocol { Verb }
import ./refusal { Refusal }
import ./state { Entry, Season, StormSummary }
import ./units { Name, show }

pub fn ok(summary: Str) -> Text { "OK {summary}\n" }

pub fn refused(refusal: Refusal) -> Text { "ERR {refusal.reason.name}: {refusal.message}\n" }

// Lines up the rows. The first `label_columns` are aligned left, and the figures after them right.
fn grid(rows: [List<Text>], label_columns: Size = 1) -> Text {
  alignments = List.filled_by(rows[0].size, column => {
    if column < label_columns { unicode.Align.left } else { unicode.Align.right }
  })

  var text = ""
  for line in unicode.format_table(rows, alignments).lines() { text.add("  {line}\n") }

  text
}

pub fn help() -> Text {
  rows: List<List<Text>> = Verb.all.map(verb => [verb.usage(), verb.purpose])
  grid(rows, label_columns: 2) + ok("commands can be in either case")
}

pub fn season_in_use(name: Name, season: Season) -> Text {
  ok("using season {name}, with {season.window_hours}-hour events")
}

pub fn seasons(listed: [(Name, Season)]) -> Text {
  var rows: List<List<Text>> = [["season", "event hours"]]
  for (name, season) in listed { rows.push([name, "{season.window_hours}"]) }

  grid(rows) + ok(listed.size.with_noun("season", "seasons"))
}

pub fn layer_added(layer: Layer) -> Text {
  ok("layer {layer.name} pays up to {show(layer.event_limit())} an event")
}

pub fn cover(shown: Cover) -> Text {
  var rows: List<List<Text>> = [
    ["layer", "threshold", "ceiling", "event limit", "yearly limit", "left"],
  ]
  for layer in shown.layers {
    rows.push([
      layer.name,
      show(layer.threshold),
      show(layer.ceiling),
      show(layer.event_limit()),
      show(layer.yearly_limit),
      show(layer.left()),
    ])
  }

  grid(rows) + ok("{show(shown.layers.sum(layer => layer.left()))} of cover is left")
}

pub fn losses(entries: [Entry]) -> Text {
  var rows: List<List<Text>> = [["reference", "hour", "amount"]]
  for entry in entries {
    rows.push([entry.reference, "{entry.loss.hour}", show(entry.loss.amount)])
  }

  total = entries.sum(entry => entry.loss.amount)
  grid(rows) + ok("{entries.size.with_noun("loss", "losses")} of {show(total)} in all")
}

pub fn storms(summaries: [StormSummary]) -> Text {
  var rows: List<List<Text>> = [["storm", "hours", "losses", "loss"]]
  for storm in summaries {
    rows.push([storm.name, "{storm.first}-{storm.last}", "{storm.losses}", show(storm.total)])
  }

  grid(rows) + ok("{show(summaries.sum(storm => storm.total))} entered")
}
