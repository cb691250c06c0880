test "capitals make no difference, nor does anything from the first + to the @" {
  expect mailbox_key(each("ZOË@Example.COM", "zoë+@example.com", "zoë+a+b.c@example.com"))
    == mailbox_key("zoë@example.com")
}

test "dots make no difference at gmail.com, and count everywhere else" {
  expect mailbox_key("B.o.+a.b@Gmail.com") == mailbox_key("bo@gmail.com")
  domain = each("example.com", "a.googlemail.com", "notgmail.com", "a.gmail.com", "gmail.com.au")
  expect mailbox_key("b.o@{domain}") != mailbox_key("bo@{domain}")
}

test "googlemail.com counts as gmail.com" {
  expect mailbox_key(each("bo@googlemail.com", "B.o+x@GoogleMail.com"))
    == mailbox_key("bo@gmail.com")
}

test "anything else is another mailbox" {
  expect mailbox_key(each("bo-1@gmail.com", "bö@gmail.com", "b+o@gmail.com", "bo@g.mailcom"))
    != mailbox_key("bo@gmail.com")
}
