// One figure for a run of hours, and the hourly losses that it stands for.
import ./refusal { Refusal }
import ./units { Amount, Entry, Hour, Loss, Name, max_name_size }

pub type Spread {
  pub readonly reference: Name,
  pub readonly storm: Name,
  pub readonly first: Hour,
  pub readonly last: Hour,
  pub readonly amount: Amount,
}

pub fn Spread.new(reference: Name, storm: Name, first: Hour, last: Hour, amount: Amount) -> Spread {
  if last < first {
    fail Refusal(:usage, "the last hour can't be before the first")
  }

  // No earlier hour has more digits.
  if reference_at(reference, last) is none {
    fail Refusal(:usage, "a reference is up to {max_name_size} characters, with its dot and hour")
  }

  Spread { reference, storm, first, last, amount }
}

fn reference_at(reference: Name, hour: Hour) -> Name? { Name.of("{reference}.{hour}") }

// A loss for each hour. Rounding them all alike would lose cents or invent them, so any odd cents
// go one each to the earliest hours.
pub fn Spread.entries(self) -> List<Entry> {
  // No cent is lost or invented.
  claim result.sum(entry => entry.loss.amount.units) == @amount.units

  // Each hour has one loss, which is less than a cent from an exact share.
  claim result.size == @last - @first + 1
  claim every i, entry in result {
    entry.reference == "{@reference}.{@first + i}"
      and entry.storm == @storm
      and entry.loss.hour == @first + i
      and -result.size < entry.loss.amount.units * result.size - @amount.units < result.size
  }

  shares = @amount.split_by_weights(List.filled(@last - @first + 1, 1))
    else panic("a spread has at least one hour")

  List.filled_by(shares.size, i => {
    hour: Hour = @first + i
    Entry {
      reference: reference_at(@reference, hour) else panic("the longest reference was checked"),
      storm: @storm,
      loss: Loss { hour, amount: shares[i] },
    }
  })
}
