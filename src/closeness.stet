// When two corrections are so alike that their authors are asked whether they mean the same. This
// plays no part in matching, so it can't get a value accepted.
import unicode
import ../share/field { Field }
import ./values { match_key }

// Two that are both near the listed value aren't close, since anyone could guess them.
pub fn are_close(one: Wording, other: Wording, listed: Wording?) -> Bool {
  one.is_near(other) and not (listed is some(it) and one.is_near(it) and other.is_near(it))
}

// A value without what closeness ignores. Spacing is one such thing, so "Mill St" has to be near
// both "Mill Street" and "Millstreet", and "Millst" near only the first. No single key can do that,
// so this keeps the letters as they were typed, and notes which runs of them were a street word.
pub type Wording {
  letters: Text,
  street_words: Map<Int, StreetWord> = Map(),  // by where each starts in `letters`
}

data StreetWord { end: Int, other_form: Text }

const abbreviations: List<(Text, Text)> = [
  ("street", "st"), ("road", "rd"), ("avenue", "ave"), ("lane", "ln"), ("drive", "dr"),
]

pub fn Wording.new(field: Field, value: Str) -> Wording {
  match field {
    :title => Wording { letters: plain_words(value).join("") }
    :address => address_wording(value)
    :website => Wording { letters: bare_website(value) }
    :phone => Wording { letters: local_number(value) }
    :kind | :hours | :entrance | :status => Wording { letters: match_key(value) }
  }
}

fn address_wording(value: Str) -> Wording {
  var wording = Wording { letters: "" }
  for word in plain_words(value) {
    start = wording.letters.size
    wording.letters.add(word)
    for (long, short) in abbreviations {
      if word != long and word != short { continue }
      other_form = if word == long { short } else { long }
      wording.street_words[start] = StreetWord { end: wording.letters.size, other_form }
    }
  }

  wording
}

// The words of a name or an address, with no capitals, accents or punctuation, and "and" for &.
fn plain_words(value: Str) -> List<Text> {
  var plain = ""
  for word in unicode.words(value) {
    for char in match_key(word).chars {
      if char == '&' {
        plain.add(" and ")
      } else if is_punctuation(char) {
        plain.push(' ')
      } else if not is_accent(char) {
        plain.push_char(without_stroke(char))
      }
    }

    plain.push(' ')
  }

  plain.words().map(word => Text(word))
}

fn is_punctuation(char: Char) -> Bool { unicode.category(char).label.starts_with("P") }

// A key has each accent apart from its letter. Marks outside these blocks, such as the vowels of
// Hindi and Thai, are part of the spelling. The last two are often typed for an apostrophe.
fn is_accent(char: Char) -> Bool {
  char is '\u{300}'..='\u{36f}' | '\u{1ab0}'..='\u{1aff}' | '\u{1dc0}'..='\u{1dff}' | '`' | '´'
}

// Unicode doesn't take these accents off their letters.
table without_stroke(char: Char) -> Char {
  'đ'  => 'd'
  'ħ'  => 'h'
  'ł'  => 'l'
  'ø'  => 'o'
  'ŧ'  => 't'
  else => char
}

fn bare_website(value: Str) -> Text {
  key = match_key(value)
  address = key.strip_prefix("http://") else key
  address.strip_prefix("www.") else address
}

fn local_number(value: Str) -> Text {
  key = match_key(value)
  if key.bytes.count(byte => byte.is_digit()) >= 7 { key[key.size - 7..] } else { key }
}

// Whether the two have the same letters, if a street word in either may be read in its other form.
pub fn Wording.is_near(self, other: Wording) -> Bool {
  if @letters == other.letters { return true }
  if @street_words.is_empty() and other.street_words.is_empty() { return false }

  // Each pair says how far the two can be read alike. Trying each just once keeps this quick.
  var pending: List<(Int, Int)> = [(0, 0)], tried = Set<(Int, Int)>()
  while pending.pop() is some((i, j)) {
    if not tried.add((i, j)) { continue }
    if i == @letters.size and j == other.letters.size { return true }
    if @letters.bytes.get(i) == other.letters.bytes.get(j) { pending.push((i + 1, j + 1)) }
    if @street_words.get(i) is some(word) and other.has_at(j, word.other_form) {
      pending.push((word.end, j + word.other_form.size))
    }

    if other.street_words.get(j) is some(word) and @has_at(i, word.other_form) {
      pending.push((i + word.other_form.size, word.end))
    }
  }

  false
}

fn Wording.has_at(self, start: Int, part: Str) -> Bool { @letters.bytes[start..].starts_with(part) }
