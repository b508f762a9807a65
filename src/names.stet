// The names that people give to things, in Bengali or any other script.
import unicode

pub const max_name_size = 100  // In bytes. A Bengali letter takes three.

// A name can't begin with 0 to 9, so it's never mistaken for the number of a copy.
pub type Name = Text where 1 <= it.size <= max_name_size and not it[0].is_digit()

// Keyboards differ in how they spell some vowel signs, so names are kept in one normal form.
pub fn parse(word: Str) -> Name? {
  if not word.char_list().all(c => is_allowed(c)) { return none }
  Name.of(unicode.nfc(word))
}

// Bengali needs the two invisible joiners to choose between forms of a conjunct.
fn is_allowed(c: Char) -> Bool {
  c is '\u{200c}' | '\u{200d}' or (unicode.is_printable(c) and not c.is_space())
}

expect parse("পদ্ম") == "পদ্ম"
expect parse("র\u{200d}\u{09cd}যাব") is not none
expect parse("ক\u{9c7}\u{9be}ণ") == "ক\u{9cb}ণ"
expect parse(each("", "7up", "a\rb", "a b", "a\u{1b}", "a\u{202e}")) is none
expect parse("a".repeat(101)) is none
