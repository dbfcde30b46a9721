// Amounts as a customer reads them in mail, which names no currency.

pub fn amount(cents: Int) -> Text { "{(cents / 100).with_commas()}.{(cents % 100).zero_pad(2)}" }

expect amount(0) == "0.00"
expect amount(123_405) == "1,234.05"

pub fn difference(cents: Int) -> Text {
  if cents == 0 { return "the same" }
  if cents > 0 { "{amount(cents)} more" } else { "{amount(-cents)} less" }
}

expect difference(9_000) == "90.00 more"
expect difference(-5) == "0.05 less"
expect difference(0) == "the same"
