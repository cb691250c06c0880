import ./values { apostrophes, chars_with, tidy }

// Takes two values as they're typed, and tries them in both orders.
fn is_close(field: Field, typed: (Str, Str), listed: Str? = none) -> Bool {
  (one, other) = (Wording(field, tidy(field, typed.0)), Wording(field, tidy(field, typed.1)))
  standing = listed.map(value => Wording(field, value))
  expect are_close(one, other, standing) == are_close(other, one, standing)
  are_close(one, other, standing)
}

test "a name ignores accents and punctuation, and reads & as and" {
  expect is_close(
    :title,
    each(
      ("Café Rye & Sons", "Cafe Rye and Sons"),
      ("B&B", "b AND b"),
      ("Joe’s “Deli”", "JOES-DELI!"),
      ("Joe´s", "Joe's"),
      ("Łódź Smørrebrød", "Lodz Smorrebrod"),
      ("Phở Işık", "PHO ISIK"),
    ),
  )

  expect not is_close(
    :title,
    each(
      ("Rye Street Deli", "Rye St Deli"),
      ("Rye Bakehouse", "Rye Bakehuose"),
      ("Rye & Sons", "Rye Sons"),
      ("A+ Keys", "A Keys"),
      ("कुल", "कल"),
      ("パン", "ハン"),
    ),
  )
}

test "an address also ignores five abbreviations, as whole words" {
  expect is_close(
    :address,
    each(
      ("14 Mill St., Unit 2", "14 Mill Street Unit 2"),
      ("1 Oak Road", "1 oak RD"),
      ("Park Avenue&Elm Ln", "Park Ave. and Élm Lane"),
      ("2 Hill Drive,Rear", "2 Hill-Dr (rear)"),
      ("St John St", "Street John Street"),
    ),
  )

  expect not is_close(
    :address,
    each(
      ("14 Mill St", "14 Mill Rd"),
      ("14 Broadway", "14 Brdway"),
      ("14 Mill St", "15 Mill St"),
      ("14 Mill St", "14 Mill"),
      ("14 Mill Place", "14 Mill Pl"),
      ("14 Millstreet", "14 Millst"),
      ("1 Stanley Rd", "1 Streetanley Rd"),
    ),
  )
}

test "spacing makes no difference, even where it hides a street word" {
  expect is_close(
    :address,
    each(
      ("14 Park Lane", "14 Parklane."),
      ("14 Oak Lane Rd", "14 Oaklane Road"),
      ("14 Mill St", "14 MillStreet"),
      ("14 MillSt", "14 Mill Street"),
    ),
  )
}

test "a phone number of seven digits or more goes by its last seven" {
  expect is_close(:phone, each(("555 0199", "+1 212 555 0199"), ("646 555 0199", "+5550199")))
  expect not is_close(
    :phone,
    each(
      ("555 0199", "555 0198"),
      ("55 0199", "555 0199"),
      ("455 0199", "555 0199"),
      ("+55 0199", "55 0199"),
      ("No phone", "555 0199"),
    ),
  )
}

test "a website ignores a leading http:// and www., and no other punctuation" {
  typed = each("http://www.ryebread.com", "WWW.RyeBread.com", "http://ryebread.com/")
  expect is_close(:website, (typed, "ryebread.com"))

  other = each("ryebread.org", "rye-bread.com", "wwwryebread.com", "ryebread.www.com")
  expect not is_close(:website, (other, "ryebread.com"))
}

test "no two choices are close, and nor are two sets of hours" {
  for field in Field.all {
    for i, one in field.choices() {
      for other in field.choices()[..i] { expect not is_close(field, (one, other)) }
    }
  }

  expect not is_close(:hours, ("Mon–Fri 09:00–17:00", "Mon 09:00–17:00; Fri 09:00–17:00"))
}

test "two that are also near the listed value aren't close" {
  expect not is_close(:phone, ("646 555 0100", "555 0100"), listed: "212 555 0100")
  expect not is_close(:address, ("1 Elm Street", "1 Elm St."), listed: "1 Elm St")
  expect is_close(:address, ("14 Mill Street", "14 Mill St."), listed: "1 Elm St")
}

test "every mark of punctuation is ignored, and no letter or digit is" {
  set_time_limit(120s)
  for char in chars_with("Assigned") {
    is_ignored = Wording(:title, "1{char}2").is_near(Wording(:title, "12"))
    label = unicode.category(char).label
    if label.starts_with("P") { expect is_ignored == (char != '&') }
    if label[0] is 'L' | 'N' and not unicode.is_default_ignorable(char) {
      expect is_ignored == apostrophes.has(char)
    }
  }
}

test "an address that's nothing but street words is compared at once" {
  (short, long) = ("St ".repeat(16), "Street ".repeat(16))
  expect is_close(:address, ("{short}1", "{long}1"))
  expect not is_close(:address, ("{short}1", "{long}2"))
}

// ## A slow model of addresses

table Word | text: Str | other_form: Str? {
  street   | "street"  | "st"
  st       | "st"      | "street"
  road     | "road"    | "rd"
  rd       | "rd"      | "road"
  mill     | "mill"    | none
}

type Gap = nothing | space | comma
data Piece { word: Word, gap_after: Gap }
type Address = List<Piece> where it.size <= 5

fn typed(address: [Piece]) -> Text {
  address.map(it => "{it.word.text}{["", " ", ","][Int(it.gap_after)]}").join("")
}

// Every way to write it with no gaps, giving either form to each street word that stands alone.
fn spellings(address: [Piece]) -> List<Text> {
  var found: List<Text> = [""]
  for i, piece in address {
    starts_word = i == 0 or address[i - 1].gap_after is not :nothing
    ends_word = i == address.size - 1 or piece.gap_after is not :nothing
    var forms: List<Text> = [piece.word.text]
    if starts_word and ends_word and piece.word.other_form is some(form) { forms.push(form) }
    found = found.flat_map(before => forms.map(form => "{before}{form}"))
  }

  found
}

fn compare_with_model(one: [Piece], other: [Piece]) {
  expect Wording(:address, typed(one)).is_near(Wording(:address, typed(other)))
    == spellings(one).any(it => spellings(other).has(it))
}

test "two addresses are near just if they share a spelling" (one: Address, other: Address) {
  compare_with_model(one, other)
}

test "that holds for every two addresses of two pieces" {
  pieces = Word.all.flat_map(word => Gap.all.map(gap_after => Piece { word, gap_after }))
  addresses = pieces.flat_map(first => pieces.map(second => [copy first, copy second]))
  for one in addresses {
    for other in addresses { compare_with_model(one, other) }
  }
}
