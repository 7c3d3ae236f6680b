// Parses a line into a command.
import ./refusal { Refusal }
import ./units { Name, WindowHours, hours_in_season, max_name_size }

// The first word of a command. None may be an HTTP method, since a web page can send those.
pub table Verb | arguments: Str | purpose: Str {
  new          | "season hours" | "start a season whose events last this many hours"
  use          | "season"       | "go back to a season"
  seasons      | ""             | "list the seasons"
  help         | ""             | "show this list"
  quit         | ""             | "close the connection"
}

pub fn Verb.usage(self) -> Text { "{@name.upper_ascii()} {@arguments}".trim_end() }

pub type Command =
  | new_season(name: Name, window_hours: WindowHours)
  | use_season(Name)
  | list_seasons
  | help
  | quit

pub fn parse_verb(word: Str) -> Verb? { Verb.from_name(word.lower_ascii()) }

pub fn parse_command(verb: Verb, arguments: [Str]) -> Command {
  match (verb, arguments) {
    (:new, [name, hours]) => :new_season(parse_name(name), parse_window_hours(hours))
    (:use, [name]) => :use_season(parse_name(name))
    (:seasons, []) => :list_seasons
    (:help, []) => :help
    (:quit, []) => :quit
    else => fail Refusal(:usage, verb.usage())
  }
}

fn parse_name(word: Str) -> Name {
  Name.of(word)
    else fail Refusal(:usage, "a name is up to {max_name_size} letters, digits, or any of - _ .")
}

fn parse_window_hours(word: Str) -> WindowHours {
  if word.parse_digits(10) is some(number) and WindowHours.of(number) is some(hours) {
    return hours
  }

  fail Refusal(:usage, "an event lasts from 1 to {hours_in_season} whole hours")
}
