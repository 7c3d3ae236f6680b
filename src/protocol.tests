test "an amount is read exactly" {
  for (word, cents) in [
    ("0", 0),
    ("12.5", 1_250),
    ("0.01", 1),
    ("250k", 25_000_000),
    ("2.5M", 250_000_000),
    ("1.23456789m", 123_456_789),
    ("1000b", 100_000_000_000_000),
    ("1,234,567.89", 123_456_789),
  ] {
    expect parse_amount(word).units == cents
  }
}

test "an amount that would need a guess or rounding is refused" {
  word = each(
    "m",
    "-5",
    "+5",
    "0.001",
    "1.234567891m",
    "1e6",
    "5mm",
    "1,5",
    "0,500",
    "0,250m",
    "12,34.00",
    "1.000,00",
    ".",
    "1000000000000.01",
    "1001b",
    "99999999999999999999",
    "99999999999b",
    "５",
  )
  expect parse_amount(word) fails Refusal { reason: :usage, .. }
}

// Whether this is how people write a whole number of a thousand or more.
fn is_grouped_in_thousands(whole: Str) -> Bool {
  groups = whole.split(',').list()
  groups[0].size <= 3
    and groups[0].parse_digits(10) is some(leading)
    and leading > 0
    and "{leading}" == groups[0]
    and groups[1..].all(group => group.size == 3)
}

test "commas are accepted just where they mark thousands, and don't change the amount" {
  suffix = each("", "k", "m")
  var words: List<Text> = [""]
  for _ in 0..9 {
    words = words.flat_map(word => ["0", "1", ",", "."].map(next => "{word}{next}"))
    for word in words.filter(word => word.has(',')) {
      (whole, fraction) = word.cut('.')
      is_clear = is_grouped_in_thousands(whole) and not (fraction else "").has(',')
      expected = if is_clear { read_cents("{word.replace(",", "")}{suffix}") } else { none }
      expect (word, read_cents("{word}{suffix}")) == (word, expected)
    }
  }
}

test "an amount reads back as it's shown" (amount: Amount) {
  expect parse_amount(units.show(amount)) == amount
}

test "no arguments make the parser panic" (verb: Verb, arguments: List<Text>) {
  _ = parse_command(verb, arguments.map(word => word[..])) catch _ { return }
}
