// Event mode, in which an analyst compares choices of windows for one storm. Nothing here is saved.
import ./refusal { Refusal }
import ./search
import ./settlement { Basis }
import ./units { Hour, Money, Name }
import ./windows { Windows }

const max_choices = 100

pub data Choice { number: Int, windows: Windows, recovered: Money, retained: Money }

// The basis is copied as event mode begins, so that all the choices can be compared.
pub type Study {
  pub readonly storm: Name,
  pub readonly basis: Basis,
  pub readonly at_most: Money,  // No choice recovers more.
  pub readonly choices: List<Choice> = [],
}

// The first choice is the one that the search found.
pub fn Study.new(storm: Name, take basis: Basis, found: search.Found) -> Study {
  var study = Study { storm, basis, at_most: found.at_most }
  _ = study.try_starts(found.starts) catch _ { panic("the search gave unusable windows") }
  study
}

pub fn Study.try_starts(edit self, starts: [Hour]) -> Choice {
  windows = Windows(@basis.window_hours, starts)
  settled = @basis.preview(windows).settlement
  if settled.events.first_where(event => event.loss == 0) is some(event) {
    fail Refusal(:missing, "the window at {event.start} holds no loss from {@storm}")
  }

  number = (@choices.last()?.number else 0) + 1
  choice = Choice { number, windows, recovered: settled.recovered(), retained: settled.retained() }

  // The first choice is kept, since the others are compared with it.
  if @choices.size == max_choices { _ = @choices.remove(1) }
  @choices.push(choice)
  choice
}

pub fn Study.choice(self, number: Int) -> Choice {
  @choices.first_where(choice => choice.number == number)
    else fail Refusal(:missing, "there's no choice {number}")
}
