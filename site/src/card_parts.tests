test "a phone number that's written with brackets is dialed without them" {
  expect dialed("(555) 123-4567") == "tel:5551234567"
  expect dialed("(+44) 7700 900123") == "tel:+447700900123"
  expect dialed("+44 (0)7700 900123") == "tel:+447700900123"
  expect dialed("(0)7700 900123") == "tel:07700900123"
}

fn dialed(phone: Str) -> Text { "{link_to(phone)}" }

type Digit = Int where 1 <= it <= 9
type Mark = Char where it is ' ' | '-' | '(' | ')' | '.'

test "however a number is punctuated, the link has just its digits and its plus" (
  lead: Mark?,
  has_plus: Bool,
  parts: List<(Digit, Mark?)>,
) {
  plus = if has_plus { "+" } else { "" }
  written = parts.map(((digit, mark)) => "{digit}{mark else ' '}0").join("")
  expect dialed("{lead else ' '}{plus}{written}")
    == "tel:{plus}{parts.map(it => "{it.0}0").join("")}"
}
