// Turns a person's name, or their preference, into the username that they'd get if nobody had ever
// had it.
import unicode
import ./rules

// Letters that have no accent to remove, but do have a usual spelling in ASCII.
table spelling(letter: Char) -> Str {
  'ß'        => "ss"
  'æ'        => "ae"
  'œ'        => "oe"
  'ø'        => "o"
  'đ' or 'ð' => "d"
  'þ'        => "th"
  'ł'        => "l"
  'ı'        => "i"
  'ə'        => "a"
  'ħ'        => "h"
  else       => ""
}

fn ascii_letters(name: Str) -> Text {
  var letters = ""
  for letter in unicode.nfkd(unicode.lower(name)).chars {
    if letter is 'a'..='z' { letters.push_char(letter) } else { letters.add(spelling(letter)) }
  }

  letters
}

// Returns a name such as "ada.king", or "user" for someone whose name has no Latin letters.
pub fn stem(given_name: Str, family_name: Str) -> Text {
  parts = [ascii_letters(given_name), ascii_letters(family_name)].filter(part => part != "")
  if parts.is_empty() { "user" } else { parts.join(".") }
}

expect stem("Ada", "King") == "ada.king"
expect stem("Zoë Anne", "O'Brien-Núñez") == "zoeanne.obriennunez"
expect stem("Łukasz", "Sørensen-Weiß") == "lukasz.sorensenweiss"
expect stem("İpek", "IŞIK") == "ipek.isik"
expect stem("Əli", "Məmmədov") == "ali.mammadov"
expect stem("Ħanna", "Ħili") == "hanna.hili"
expect stem("", "Sukarno") == "sukarno"
expect stem("明", "李") == "user"
expect stem("..", "/") == "user"

test "a stem is safe in a path and in an address" (given_name: Text, family_name: Text) {
  parts = stem(given_name, family_name).split('.').map(part => "{part}")
  expect parts.all(part => part != "" and part.bytes.all(byte => byte is 'a'..='z'))
}

// The letters beyond ASCII of some languages that need the spellings above.
table Alphabet | letters: Str {
  azerbaijani  | "çəğıöşü"
  croatian     | "čćđšž"
  danish       | "æøå"
  french       | "àâæçéèêëîïôœùûüÿ"
  german       | "äöüß"
  icelandic    | "áðéíóúýþæö"
  maltese      | "ċġħż"
  polish       | "ąćęłńóśźż"
}

test "no letter of these alphabets is dropped, and its capital is spelled the same" {
  for letter in each(Alphabet.all).letters.chars {
    small = ascii_letters("{letter}")
    expect small != "" and ascii_letters(unicode.upper("{letter}")) == small
  }
}

// Returns the username that a `preferred_username` field asks for, or none if it's invalid.
pub fn preferred(field: Str) -> Text? {
  claim (result is not none) == rules.is_valid_username(field)
  claim if result is some(username) { username == field.lower_ascii() }

  is_valid = (try field.bytes.first()).is_letter()
    and field.bytes.all(byte => byte.is_letter() or byte.is_digit() or byte is '.' | '-' | '_')
  if is_valid { field.lower_ascii() } else { none }
}

expect preferred("Ivan.Petrov") == "ivan.petrov"
expect preferred("ivan_p-2.0") == "ivan_p-2.0"
expect preferred("Z") == "z"

test "a preference with any other character, or that begins with no letter, is invalid" {
  // The Kelvin sign's lower case is a plain k.
  field =
    each("", "2ivan", ".ivan", "-i", "_i", "..", "ivan p", "ivan/p", "иван", "zoë", "\u{212a}im")
  expect preferred(field) is none
}
