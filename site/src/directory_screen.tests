// Words that a search could take for part of "step-free", or of a detail that a place lacks.
table Word  | text: Str {
  step      | "Step"
  free      | "free"
  step_free | "Step-free"
  freeman   | "Freeman"
  doorstep  | "Doorstep"
  rye       | "Rye"
  no        | "No"
  store     | "store"
  phone     | "phone"
  website   | "website"
}

type Words = List<Word> where it.size <= 3

fn spaced(words: [Word]) -> Text { words.map(word => Text(word.text)).join(" ") }

fn place_with(title: Str, field: Field, value: Text?) -> Listing {
  var details = Map<Field, Accepted>()
  details[:title] = Accepted { value: title, backed_at: Moment.epoch(), mark: :unconfirmed }
  if value is some(it) {
    details[field] = Accepted { value: it, backed_at: Moment.epoch(), mark: :in_doubt }
  }

  Listing { id: "1", is_hidden: false, details }
}

test "a search for step-free finds a place just if its entrance is, and the other words match" (
  name: Words,
  before: Words,
  after: Words,
) {
  title = spaced(name)
  for entrance in Field.entrance.choices().map(it => some(it)) + [none] {
    place = place_with(title, :entrance, entrance)
    has_others = (before + after).all(word => matches(place, word.text))
    for phrase in ["step-free", "STEP FREE", "sTeP–fReE", "step\u{a0} free", "(Step-free)"] {
      expect matches(place, "{spaced(before)} {phrase} {spaced(after)}")
        == (entrance == "Step-free" and has_others)
    }
  }
}

test "no punctuation around step-free lets a name stand in for the entrance" {
  search = each("\"step-free\"", "step free!", "rye,step-free", "stép-frée")
  expect not matches(place_with(search, :entrance, each(none, "Steps only")), search)
}

test "a search that only has those letters still finds any entrance" {
  search = each("doorstep free", "step freeman", "free step", "step rye free")
  expect matches(place_with("Doorstep Rye Freeman", :entrance, "Steps only"), search)
}

test "a detail that a place lacks is searched as if it were blank" (name: Words, search: Words) {
  for field in Field.all {
    absent = field.absent else continue
    (lacking, blank) =
      (place_with(spaced(name), field, Text(absent)), place_with(spaced(name), field, none))
    expect matches(lacking, spaced(search)) == matches(blank, spaced(search))
  }
}
