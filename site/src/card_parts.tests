test "a phone number that's written with brackets is dialed without them" {
  expect dialed("(555) 123-4567") == "tel:5551234567"
  expect dialed("(+44) 7700 900123") == "tel:+447700900123"
  expect dialed("+44 (0)7700 900123") == "tel:+447700900123"
  expect dialed("(0)7700 900123") == "tel:07700900123"
}

fn dialed(phone: Str) -> Text { "{link_to(phone)}" }
