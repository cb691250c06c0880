test "spacing and capitals make no difference" {
  other = each("12 ÉLM street", " 12élm\tstreet\n", "12\u{a0}E\u{301}lm Str\u{200b}eet")
  expect match_key(other) == match_key("12 Élm Street")
}

test "anything else does" {
  expect match_key(each("12 Elm St.", "12 Elm Street", "12 Élm St", "21 Elm St"))
    != match_key("12 Elm St")
}

test "capitals make no difference to a Turkish name" {
  expect match_key("Işık Market") == match_key("IŞIK MARKET")
  expect match_key(each("İPEK", "I\u{307}pek")) == match_key("ipek")
}

pub fn chars_with(property: Str) -> List<Char> {
  ranges = unicode.property_ranges(property) else panic("no such property")
  var chars = List<Char>()
  for range in ranges.chunks(2) {
    for code in range[0]..=range[1] {
      if Char.of(code) is some(char) { chars.push(char) }
    }
  }

  chars
}

test "every letter matches its capital, its small form and its decomposed form" {
  for char in chars_with("Cased") {
    letter = "{char}"
    for other in [unicode.upper(letter), unicode.lower(letter), unicode.nfd(letter)] {
      expect match_key(other) == match_key(letter)
    }
  }
}

test "every space and invisible mark is ignored, and no other character is" {
  set_time_limit(120s)
  ignored = Set.of(chars_with("White_Space") + chars_with("Default_Ignorable_Code_Point"))
  for char in chars_with("Assigned") {
    expect (match_key("1{char}2") == match_key("12")) == ignored.has(char)
  }
}

pub const apostrophes: List<Char> = ['\'', '‘', '’', 'ʼ']

test "the four apostrophes match each other, and no other character matches them" {
  set_time_limit(120s)
  plain = match_key("1'2")
  for char in chars_with("Assigned") {
    expect (match_key("1{char}2") == plain) == apostrophes.has(char)
  }
}

test "any text matches itself, whichever apostrophes it has" (pieces: List<(Text, u8, u8)>) {
  one = pieces.map(((text, pick, _)) => "{text}{apostrophes[pick % 4]}").join("")
  other = pieces.map(((text, _, pick)) => "{text}{apostrophes[pick % 4]}").join("")
  expect match_key(one) == match_key(other)
}

// Each of these is a different thing to write, however much it's like another.
const distinct: List<Text> =
  "a b e é è i í l n ñ o ö s ş σ ж о 店 0 1 2 ² ２ . , - – ' ´ & /".words().map(it => Text(it))

test "accents, punctuation, order and repeats all count" {
  pairs = distinct.flat_map(first => distinct.map(second => "{first}{second}"))
  expect Set.of((distinct + pairs).map(it => match_key(it))).size == distinct.size + pairs.size
}

table Gap | text: Str {
  nothing | ""
  space   | " "
  spaces  | "   "
  tab     | "\t"
  hard    | "\u{a0}"
  unseen  | "\u{200b}"
  mixed   | " \u{feff} "
}

// How someone else might type the same thing, with a gap or a capital at some position.
data Quirk { position: u8, gap: Gap, is_capital: Bool }
type Quirks = List<Quirk> where it.size <= 6

fn retyped(text: Str, quirks: Quirks) -> Text {
  var pieces = List<Text>()
  for char in text.chars { pieces.push("{char}") }
  pieces.push("")
  for quirk in quirks {
    edit piece = pieces[Int(quirk.position) % pieces.size]
    cased = if quirk.is_capital { unicode.upper(piece) } else { unicode.lower(piece) }
    piece = "{quirk.gap.text}{cased}"
  }

  pieces.join("")
}

test "any text matches itself, however it's spaced and capitalized" (text: Text, quirks: Quirks) {
  expect match_key(retyped(text, quirks)) == match_key(text)
}

test "a phone number is saved with spaces" {
  expect tidy(:phone, each("555 010 0142", "(555) 010-0142", "555.010–0142 ")) == "555 010 0142"
  expect tidy(:phone, "\u{202a}+44 (0)20 7946 0958\u{202c}") == "+44 20 7946 0958"
  expect tidy(:phone, each("ask Sam", "55", "555+0142", "*21*5550142#")) fails e
    and e.message == "Enter a phone number, such as 555 0142."
}

test "a website is saved without https, and can't be a script" {
  expect tidy(:website, each("example.com", "HTTPS://example.com/")) == "example.com"
  expect tidy(:website, "http://example.com/Menu") == "http://example.com/Menu"
  expect tidy(
    :website,
    each("javascript:alert(1.0)", "bakery", "bank.com@evil.com", "a.com/ b"),
  ) fails _
}

test "a choice has to be one of the field's" {
  expect tidy(:status, "closed FOR good") == "Closed for good"
  expect tidy(:status, "Groceries") fails e and e.message == "Pick one of the choices."
}

test "hours are rewritten in the one way, even if the page didn't" {
  expect tidy(:hours, "Tue 09:00–17:00; Mon 09:00–17:00") == "Mon–Tue 09:00–17:00"
  expect tidy(:hours, "9 to 5") fails _
  expect tidy(:hours, "Mon–Sat 09:00–17:00; Sat 10:00–14:00") fails e
    and e.message == "Sat has two sets of hours that overlap."
}

test "hours that start on one day and touch are saved as one span, of up to 24 hours" {
  expect tidy(:hours, "Sat 18:00–22:00, 22:00–02:00") == "Sat 18:00–02:00"
  expect tidy(:hours, "Sat 00:00–12:00, 12:00–00:00") == "Sat 00:00–00:00"
  expect tidy(:hours, "Sat 09:00–12:00, 12:00–09:00") == "Sat 09:00–09:00"
  too_long = each(
    "09:00–12:00, 12:00–10:00",
    "00:00–12:00, 12:00–00:01",
    "09:00–12:00, 12:00–20:00, 20:00–09:01",
  )
  expect tidy(:hours, "Sat {too_long}") fails e
    and e.message == "Sat has hours that run on for more than 24 hours."
}

test "hours that start on different days aren't joined, nor a night to the morning before it" {
  typed = each("Fri 18:00–00:00; Sat 00:00–02:00", "Sat 00:00–02:00, 18:00–00:00")
  expect tidy(:hours, typed) == typed
}

test "a place may have no phone, but a report can't be blank or endless" {
  expect tidy(:phone, "no phone") == "No phone"
  expect tidy(:title, each("", " \u{a0}\u{200b}")) fails e and e.message == "Enter the name."
  expect tidy(:title, "é".repeat(120)).char_count() == 120
  expect tidy(:title, "é".repeat(121)) fails e and e.message == "Keep it to 120 characters."
}

test "a value can't be made to read backward" {
  expect tidy(:address, "\u{202e}12\u{202c}  Elm Street") == "12 Elm Street"
}

// With a right-to-left mark before each digit, "12" shows as "21", and still matches "12".
test "no mark that reorders text is saved" {
  for mark in chars_with("Bidi_Control") {
    expect tidy(:address, "{mark}1{mark}2 Elm Street") == "12 Elm Street"
  }
}

test "spacing doesn't change whether a 0 in brackets is dialed" {
  expect tidy(:phone, each("+44 ( 0 ) 20 7946", "+44 (\u{200b}0)20 7946")) == "+44 20 7946"
  expect tidy(:phone, "(0)20 7946") == "0 20 7946"
}

test "a website keeps no final slash, even behind an invisible mark" {
  expect tidy(:website, each("example.com//", "example.com/\u{200b}")) == "example.com"
}

test "hours are refused if a second person couldn't give them as they'd be saved" {
  expect tidy(:hours, "Mon 09:00:10–09:00:20, 09:00:30–09:00:40") fails e
    and e.message == "Pick the days and the times."

  shifts = "01:00–02:00, 03:00–04:00, 05:00–06:00, 07:00–08:00"
  expect tidy(:hours, "Mon–Sun {shifts}; Tue 09:00–10:00; Thu 09:00–10:00; Sat 09:00–10:00") fails e
    and e.message == "Keep it to 400 characters."
}

const samples: List<(Field, Text)> = [
  (:title, "Işık Café"),
  (:kind, "Food and drink"),
  (:address, "12 Große Straße"),
  (:address, "No storefront"),
  (:phone, "+44 (0)20"),
  (:phone, "(555) 010-01.42"),
  (:website, "https://a.com/"),
  (:website, "http://a.com/b/"),
  (:entrance, "Step-free"),
  (:status, "Closed for good"),
  (:hours, "Mon–Tue 09:00–17:00"),
]

test "two reports still match once they're tidied, however each was typed" (quirks: Quirks) {
  for (field, text) in samples {
    saved = tidy(field, retyped(text, quirks)) catch _ {
      // A website can't have a space in it, and hours are only read as the page writes them.
      expect field is :website | :hours
      continue
    }

    expect match_key(saved) == match_key(tidy(field, text))
  }
}

// Random text is seldom a number or a website, so this builds text from their parts.
const fragments: List<Text> = [
  "https://",
  "http://",
  "a.com",
  "/",
  "B",
  "+",
  "(",
  ")",
  "0",
  "555",
  "-",
  ".",
  " ",
  "\u{200b}",
]

test "a saved value can be reported again, and is saved alike" (picks: List<u8>, other: Text) {
  built = picks.map(pick => fragments[Int(pick) % fragments.size]).join("")
  for field in Field.all {
    for typed in [copy other, copy built, "a.com{built}", "555{built}"] {
      saved = tidy(field, typed) catch _ { continue }
      expect tidy(field, saved) == saved and not match_key(saved).is_empty()
    }
  }
}

type Digit = Int where 0 <= it <= 9

test "a phone number keeps each of its 3 to 15 digits" (keys: List<(Digit, u8)>, has_plus: Bool) {
  separators: List<Text> = ["", " ", "-", ".", " (", "–"]
  prefix = if has_plus { "+" } else { "" }
  typed = prefix + keys.map(((digit, pick)) => "{digit}{separators[pick % 6]}").join("")
  if 3 <= keys.size <= 15 {
    expect tidy(:phone, typed).replace(" ", "") == prefix + keys.map(it => "{it.0}").join("")
  } else {
    expect tidy(:phone, typed) fails _
  }
}

test "tidying a name or an address changes nothing that shows" (typed: Text) {
  var visible = ""
  for char in typed.chars {
    if unicode.category(char) is not :control { visible.push_char(char) }
  }

  for field in [Field.title, :address] {
    saved = tidy(field, typed) catch _ {
      expect match_key(visible).is_empty() or typed.char_count() > 120
      continue
    }

    expect match_key(saved) == match_key(visible)
  }
}

// ## Hours, however a day is cut into lines

type Minute = Int where 0 <= it < 1440

// The next one starts as it ends, or after a minute's break.
data Shift { has_break: Bool, length: Minute, is_short: Bool }
type Shifts = List<Shift> where 1 <= it.size <= 5

fn hours_line(day: Str, from: Int, to: Int) -> Text {
  times = [from, to].map(minute => "{(minute / 60 % 24).zero_pad(2)}:{(minute % 60).zero_pad(2)}")
  "{day} {times.join("–")}"
}

// Returns each unbroken stretch of open minutes, with the minute that ends it.
fn stretches(is_open: [Bool]) -> List<(Int, Int)> {
  var found = List<(Int, Int)>(), from = 0
  for minute, open in is_open {
    if open { continue }
    if from < minute { found.push((from, minute)) }
    from = minute + 1
  }

  found
}

test "a day's hours are saved as its unbroken stretches" (
  friday: (Minute, Shifts),
  saturday: (Minute, Shifts),
) {
  var typed = List<Text>(), expected = List<Text>(), is_too_long = false
  for (day, (opens, shifts)) in [("Fri", friday), ("Sat", saturday)] {
    var is_open = List.filled(2 * 1440, false), from: Int = opens
    for shift in shifts {
      if from >= 1440 { break }
      to = from + 1 + (if shift.is_short { shift.length % 180 } else { shift.length })
      typed.insert(0, hours_line(day, from, to))
      is_open[from..to].fill(true)
      from = if shift.has_break { to + 1 } else { to }
    }

    expected += stretches(is_open).map(it => hours_line(day, it.0, it.1))
    if stretches(is_open).any(it => it.1 - it.0 > 1440) { is_too_long = true }
  }

  if is_too_long {
    expect tidy(:hours, typed.join("; ")) fails e and e.message.contains("more than 24 hours")
  } else {
    expect tidy(:hours, typed.join("; "))
      == hours.read(expected.join("; ")).map(it => hours.write(it))
  }
}
