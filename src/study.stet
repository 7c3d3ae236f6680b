// Event mode, in which an analyst compares choices of windows for one storm. Nothing here is saved.
import ./contract
import ./refusal { Refusal }
import ./search/event/storm_search
import ./settlement { Basis }
import ./units { Hour, Money, Name }
import ./windows { Windows }

const max_choices = 100

pub data Choice { number: Int, windows: Windows, recovered: Money, retained: Money }

// Whether the windows are lawful and have the season's length, and the totals are what the contract
// gives for them.
pub spec fn Choice.is_right_for(self, basis: Basis) -> Bool {
  @windows.hours == basis.window_hours
    and contract.are_lawful(basis, @windows.starts)
    and @recovered.units == contract.recovery(basis, @windows.starts)
    and (@recovered + @retained).units == contract.total_loss(basis)
}

// The basis is copied as event mode begins, so that all the choices can be compared.
pub type Study {
  pub readonly storm: Name,
  pub readonly basis: Basis,
  pub readonly at_most: Money,  // No lawful choice recovers more.
  pub readonly choices: List<Choice> = [],
}
  claim contract.none_recovers_over(@basis, @at_most.units)
  claim every choice in @choices { choice.is_right_for(@basis) }
  // No two choices have the same number.
  claim every later in 0..@choices.size {
    every earlier in 0..later { @choices[earlier].number < @choices[later].number }
  }

// The first choice is the one that the search found.
pub fn Study.new(storm: Name, take basis: Basis, found: storm_search.Found) -> Study {
  proved require contract.none_recovers_over(basis, found.at_most.units)
  claim result.storm == storm and result.basis == old basis and result.at_most == found.at_most

  var study = Study { storm, basis, at_most: found.at_most }
  _ = study.try_starts(found.starts) catch _ { panic("the search gave unusable windows") }
  study
}

pub fn Study.try_starts(edit self, starts: [Hour]) -> Choice {
  claim @storm == old @storm and @basis == old @basis and @at_most == old @at_most
  claim if fails { @choices == old @choices }
  claim if succeeds {
    is_permutation(result.windows.starts, starts) and @choices.last() == result
  }

  // A number that has been shown never comes to mean other windows.
  claim if succeeds {
    (every choice in old @choices { choice.number < result.number })
      and every choice in @choices { choice == result or (old @choices).has(choice) }
  }

  // Any lawful windows can be tried, if each holds some loss.
  claim succeeds
    == (contract.are_lawful(@basis, starts.sorted())
      and every start in starts { contract.loss_from(@basis, start) != 0 })

  windows = Windows(@basis.window_hours, starts)
  settled = @basis.preview(windows).settlement
  if settled.events.first_where(event => event.loss == 0) is some(event) {
    fail Refusal(:missing, "the window at {event.start} holds no loss from {@storm}")
  }

  if windows.starts.first() is some(start) {
    first = @basis.first_loss_hour() else panic("the window holds a loss")
    if start < first {
      fail Refusal(:early, "no window can start before {@storm}'s first loss, at hour {first}")
    }
  }

  number = (@choices.last()?.number else 0) + 1
  choice = Choice { number, windows, recovered: settled.recovered(), retained: settled.retained() }

  // The first choice is kept, since the others are compared with it.
  if @choices.size == max_choices { _ = @choices.remove(1) }
  @choices.push(choice)
  choice
}

// Whether the first choice is known to be the best.
pub fn Study.has_found_best(self) -> Bool {
  claim if result {
    contract.none_recovers_over(@basis, @choices[0].recovered.units)
  }

  @choices[0].recovered == @at_most
}

pub fn Study.choice(self, number: Int) -> Choice {
  claim succeeds == @choices.any(choice => choice.number == number)
  claim if succeeds { result.number == number and @choices.has(result) }

  @choices.first_where(choice => choice.number == number)
    else fail Refusal(:missing, "there's no choice {number}")
}
