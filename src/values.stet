// What a report may say, and when two say the same thing.
import calls
import unicode
import ../share/field { Field }
import ../share/hours

// Two values are the same if their keys are equal. A key has no capitals and no spacing, nor the
// invisible marks that come with pasted text, and has only the plain apostrophe.
pub fn match_key(value: Str) -> Text {
  var kept = ""
  for char in value.chars {
    if not char.is_space() and not unicode.is_default_ignorable(char) { kept.push_char(char) }
  }

  var key = unicode.name_key(kept)

  // This comes after name_key, which writes ŉ as ʼn.
  if not key.is_ascii() {
    key = key.replace("‘", "'").replace("’", "'").replace("ʼ", "'")
  }

  if key.is_ascii() { return key }

  // Turkish pairs ı with I and i with İ, and other languages pair i with I, so all four are alike.
  unicode.nfd(key).replace("ı", "i").replace("i\u{307}", "i")
}

// Returns what was typed as it will be saved, or refuses it with a message for the form's `input`.
pub fn tidy(field: Field, typed: Str, input: Str = "value") -> Text {
  read_value(field, single_spaced(typed)) catch unfit {
    fail calls.invalid(unfit.why, field: input)
  }
}

type Unfit { why: Text }

fn read_value(field: Field, text: Str) -> Text {
  check_length(field, text)
  wanted = match_key(text)
  if wanted.is_empty() { fail Unfit { why: "Enter the {field.noun}." } }
  if field.absent is some(absent) and match_key(absent) == wanted { return absent }

  match field {
    :title | :address => text
    :phone => read_phone(text) else fail Unfit { why: "Enter a phone number, such as 555 0142." }
    :website => read_website(text) else fail Unfit { why: "Enter a website, such as example.com." }
    :hours => read_hours(text)
    :kind | :entrance | :status => field.choices().first_where(it => match_key(it) == wanted)
      else fail Unfit { why: "Pick one of the choices." }
  }
}

fn check_length(field: Field, text: Str) {
  limit = if field is :hours { 400 } else { 120 }
  if text.char_count() > limit { fail Unfit { why: "Keep it to {limit} characters." } }
}

// This also drops the marks that reorder text, since a value that has them shows something other
// than what it's compared by.
pub fn single_spaced(typed: Str) -> Text {
  var spaced = ""
  for char in typed.chars {
    if char is '\u{61c}' | '\u{200e}' | '\u{200f}' | '\u{202a}'..='\u{202e}'
        | '\u{2066}'..='\u{2069}' {
      continue
    }

    spaced.push_char(if char.is_space() or unicode.category(char) is :control { ' ' } else { char })
  }

  spaced.words().list().join(" ")
}

// A name keeps these, since some scripts are spelled with them.
fn without_invisible_marks(text: Str) -> Text {
  var visible = ""
  for char in text.chars {
    if not unicode.is_default_ignorable(char) { visible.push_char(char) }
  }

  single_spaced(visible)
}

// Dashes, dots and brackets are only ways to space a number, so they're saved as spaces.
fn read_phone(typed: Str) -> Text? {
  text = without_invisible_marks(typed).replace("( ", "(").replace(" )", ")")

  // In "+44 (0)20", the 0 isn't dialed.
  dialed = if text.has('+') { text.replace("(0)", " ") } else { Text(text) }
  var spaced = ""
  for char in dialed.chars {
    if char is '0'..='9' or (char == '+' and spaced.is_blank()) {
      spaced.push_char(char)
    } else if char is ' ' | '.' | '(' | ')' or unicode.category(char) is :dash_punctuation {
      spaced.push(' ')
    } else {
      return none
    }
  }

  if 3 <= spaced.bytes.count(byte => byte.is_digit()) <= 15 { single_spaced(spaced) } else { none }
}

const host_chars = ascii_set_where(c => c is 'a'..='z' | '0'..='9' | '-')

// A link gets https:// unless the value starts with http://, so only that one is kept.
fn read_website(typed: Str) -> Text? {
  text = without_invisible_marks(typed)
  scheme = ["http://", "https://"].first_where(it => text.lower_ascii().starts_with(it)) else ""
  (address, _) = unicode.split_suffix_where(text[scheme.size..], char => char == '/')
  host = address.cut('/').0.lower_ascii()
  labels = host.split('.').list()
  is_host = labels.size >= 2
    and labels.all(label => not label.is_empty() and label.bytes.all(byte => host_chars.has(byte)))

  if not is_host or address.has(' ') { return none }
  if scheme == "http://" { "http://{address}" } else { Text(address) }
}

fn read_hours(text: Str) -> Text {
  openings = hours.read(text) else fail Unfit { why: "Pick the days and the times." }
  if hours.day_with_overlap(openings) is some(day) {
    fail Unfit { why: "{day.label} has two sets of hours that overlap." }
  }

  joined = hours.join_touching(openings) catch too_long {
    fail Unfit { why: "{too_long.day.label} has hours that run on for more than 24 hours." }
  }

  // A second neighbor's page will send them in this form, which can be the longer one.
  written = hours.write(joined)
  check_length(:hours, written)
  written
}
