test "spacing and capitals make no difference" {
  other = each("12 ÉLM street", " 12élm\tstreet\n", "12\u{a0}E\u{301}lm Str\u{200b}eet")
  expect match_key(other) == match_key("12 Élm Street")
}

test "anything else does" {
  expect match_key(each("12 Elm St.", "12 Elm Street", "12 Élm St", "21 Elm St"))
    != match_key("12 Elm St")
}

test "a phone number is saved with spaces" {
  expect tidy(:phone, each("555 010 0142", "(555) 010-0142", "555.010–0142 ")) == "555 010 0142"
  expect tidy(:phone, "\u{202a}+44 (0)20 7946 0958\u{202c}") == "+44 20 7946 0958"
  expect tidy(:phone, each("ask Sam", "55", "555+0142", "*21*5550142#")) fails e
    and e.message == "Enter a phone number, such as 555 0142."
}

test "a website is saved without https, and can't be a script" {
  expect tidy(:website, each("example.com", "HTTPS://example.com/")) == "example.com"
  expect tidy(:website, "http://example.com/Menu") == "http://example.com/Menu"
  expect tidy(
    :website,
    each("javascript:alert(1.0)", "bakery", "bank.com@evil.com", "a.com/ b"),
  ) fails _
}

test "a choice has to be one of the field's" {
  expect tidy(:status, "closed FOR good") == "Closed for good"
  expect tidy(:status, "Groceries") fails e and e.message == "Pick one of the choices."
}

test "hours are rewritten in the one way, even if the page didn't" {
  expect tidy(:hours, "Tue 09:00–17:00; Mon 09:00–17:00") == "Mon–Tue 09:00–17:00"
  expect tidy(:hours, "9 to 5") fails _
  expect tidy(:hours, "Mon–Sat 09:00–17:00; Sat 10:00–14:00") fails e
    and e.message == "Sat has two sets of hours that overlap."
}

test "a place may have no phone, but a report can't be blank or endless" {
  expect tidy(:phone, "no phone") == "No phone"
  expect tidy(:title, each("", " \u{a0}\u{200b}")) fails e and e.message == "Enter the name."
  expect tidy(:title, "é".repeat(120)).char_count() == 120
  expect tidy(:title, "é".repeat(121)) fails e and e.message == "Keep it to 120 characters."
}

test "a value can't be made to read backward" {
  expect tidy(:address, "\u{202e}12\u{202c}  Elm Street") == "12 Elm Street"
}
