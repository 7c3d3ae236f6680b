// The values that an analyst types. Each one's range is part of its type, so it's checked where
// it's read.

pub type Money = Decimal(2)

pub const max_amount: Money = 1_000_000_000_000

// One loss, or one of a layer's terms.
pub type Amount = Money where 0 <= it <= max_amount

pub fn show(money: Money) -> Text { money.text().with_commas() }

pub const hours_in_season = 366 * 24

// Counted from 0, the first hour of the season.
pub type Hour = Int where 0 <= it < hours_in_season

pub type WindowHours = Int where 1 <= it <= hours_in_season

pub data Loss { hour: Hour, amount: Amount }

pub const max_name_size = 40

pub type Name = Text where is_name(it)

fn is_name(text: Str) -> Bool {
  1 <= text.size <= max_name_size
    and text.bytes.all(c => c is 'a'..='z' | 'A'..='Z' | '0'..='9' | '-' | '_' | '.')
}

// A loss as the analyst entered it.
pub data Entry { reference: Name, storm: Name, loss: Loss }
