// Parses a line into a command.
import ./cover { Layer }
import ./refusal { Refusal }
import ./spread { Spread }
import ./units {
  Amount, Entry, Hour, Loss, Money, Name, WindowHours, hours_in_season, max_amount, max_name_size,
}

// The first word of a command. None may be an HTTP method, since a web page can send those.
pub table Verb | arguments: Str                        | purpose: Str {
  new          | "season hours"                        | "start a season whose events last this many hours"
  use          | "season"                              | "go back to a season"
  seasons      | ""                                    | "list the seasons"
  drop         | "season"                              | "delete a season, with all that's in it"
  layer        | "name threshold ceiling yearly-limit" | "add a layer of cover"
  unlayer      | "name"                                | "remove a layer"
  cover        | ""                                    | "show the layers, and what each has left"
  loss         | "reference storm hour amount"         | "enter a loss"
  submit       | ""                                    | "enter many losses, one to a line, until END"
  spread       | "reference storm first-hour last-hour amount" | "enter one figure as a loss for each hour"
  unloss       | "reference"                           | "remove a loss"
  storms       | ""                                    | "list the storms, with the season's totals"
  list         | "storm"                               | "list a storm's losses"
  event        | "storm"                               | "enter event mode, and find the storm's best windows"
  try          | "start..."                            | "in event mode, try windows that start at these hours"
  scan         | ""                                    | "in event mode, chart one window's recovery at each start"
  choices      | ""                                    | "in event mode, compare the choices so far"
  confirm      | "choice [storm]"                      | "in event mode, book a choice for good, if it's on this storm"
  leave        | ""                                    | "leave event mode"
  plan         | ""                                    | "find the windows that recover the most for all the open storms"
  book         | "season"                              | "confirm every storm in the plan, for good"
  report       | "storm"                               | "show how a confirmed storm was settled"
  help         | ""                                    | "show this list"
  quit         | ""                                    | "close the connection"
}

pub fn Verb.usage(self) -> Text { "{@name.upper_ascii()} {@arguments}".trim_end() }

pub type Command =
  | new_season(name: Name, window_hours: WindowHours)
  | use_season(Name)
  | list_seasons
  | drop_season(Name)
  | add_layer(Layer)
  | remove_layer(Name)
  | show_cover
  | add_loss(Entry)
  | submit
  | spread(Spread)
  | remove_loss(reference: Name)
  | list_storms
  | list_losses(storm: Name)
  | enter_event(storm: Name)
  | try_starts(List<Hour>)
  | scan
  | list_choices
  | confirm(choice: Int, storm: Name?)
  | leave_event
  | plan
  | book(season: Name)
  | report(storm: Name)
  | help
  | quit

pub fn parse_verb(word: Str) -> Verb? { Verb.from_name(word.lower_ascii()) }

pub fn parse_command(verb: Verb, arguments: [Str]) -> Command {
  match (verb, arguments) {
    (:new, [name, hours]) => :new_season(parse_name(name), parse_window_hours(hours))
    (:use, [name]) => :use_season(parse_name(name))
    (:seasons, []) => :list_seasons
    (:drop, [name]) => :drop_season(parse_name(name))
    (:layer, [name, threshold, ceiling, yearly_limit]) =>
      :add_layer(parse_layer(name, threshold, ceiling, yearly_limit))
    (:unlayer, [name]) => :remove_layer(parse_name(name))
    (:cover, []) => :show_cover
    (:loss, [reference, storm, hour, amount]) =>
      :add_loss(parse_entry(reference, storm, hour, amount))
    (:submit, []) => :submit
    (:spread, [reference, storm, first, last, amount]) =>
      :spread(parse_spread(reference, storm, first, last, amount))
    (:unloss, [reference]) => :remove_loss(parse_name(reference))
    (:storms, []) => :list_storms
    (:list, [storm]) => :list_losses(parse_name(storm))
    (:event, [storm]) => :enter_event(parse_name(storm))
    (:try, starts) => :try_starts(starts.map(start => parse_hour(start)))
    (:scan, []) => :scan
    (:choices, []) => :list_choices
    (:confirm, [choice]) if choice.parse_digits(10) is some(number) => :confirm(number, none)
    (:confirm, [choice, storm]) if choice.parse_digits(10) is some(number) =>
      :confirm(number, parse_name(storm))
    (:leave, []) => :leave_event
    (:plan, []) => :plan
    (:book, [season]) => :book(parse_name(season))
    (:report, [storm]) => :report(parse_name(storm))
    (:help, []) => :help
    (:quit, []) => :quit
    else => fail Refusal(:usage, verb.usage())
  }
}

fn parse_layer(name: Str, threshold_word: Str, ceiling_word: Str, yearly_limit: Str) -> Layer {
  threshold = parse_amount(threshold_word)
  ceiling = parse_amount(ceiling_word)
  if ceiling <= threshold {
    fail Refusal(:usage, "a layer's ceiling must be above its threshold")
  }

  Layer { name: parse_name(name), threshold, ceiling, yearly_limit: parse_amount(yearly_limit) }
}

pub fn parse_entry(reference: Str, storm: Str, hour: Str, amount: Str) -> Entry {
  Entry {
    reference: parse_name(reference),
    storm: parse_name(storm),
    loss: Loss { hour: parse_hour(hour), amount: parse_amount(amount) },
  }
}

fn parse_spread(reference: Str, storm: Str, first: Str, last: Str, amount: Str) -> Spread {
  Spread(
    parse_name(reference),
    parse_name(storm),
    parse_hour(first),
    parse_hour(last),
    parse_amount(amount),
  )
}

fn parse_name(word: Str) -> Name {
  Name.of(word)
    else fail Refusal(:usage, "a name is up to {max_name_size} letters, digits, or any of - _ .")
}

fn parse_hour(word: Str) -> Hour {
  if word.parse_digits(10) is some(number) and Hour.of(number) is some(hour) { return hour }

  fail Refusal(:usage, "an hour is a whole number from 0 to {hours_in_season - 1}")
}

fn parse_window_hours(word: Str) -> WindowHours {
  if word.parse_digits(10) is some(number) and WindowHours.of(number) is some(hours) {
    return hours
  }

  fail Refusal(:usage, "an event lasts from 1 to {hours_in_season} whole hours")
}

fn parse_amount(word: Str) -> Amount {
  if read_cents(word) is some(cents) and Amount.of(Money.units(cents)) is some(amount) {
    return amount
  }

  fail Refusal(
    :usage,
    "an amount looks like 1,250.50 or 2.5m, in whole cents up to {units.show(max_amount)}",
  )
}

// Shifts the decimal point in the text, so that nothing is rounded.
fn read_cents(word: Str) -> Int? {
  (number, places) = match try word.bytes.last() {
    'k' | 'K' => (word[..word.size - 1], 5)
    'm' | 'M' => (word[..word.size - 1], 8)
    'b' | 'B' => (word[..word.size - 1], 11)
    else => (word, 2)
  }

  (whole, after_point) = number.cut('.')
  digits = whole.replace(",", "")
  fraction = after_point else ""

  // Commas have to mark thousands, since "1,5" or "0,250" may have been meant as a fraction.
  is_well_grouped =
    whole == digits or (whole == digits.with_commas() and not whole.starts_with("0"))
  if digits.is_empty() or not is_well_grouped or fraction.size > places { return none }

  "{digits}{fraction.pad_end(places, '0')}".parse_digits(10)
}
