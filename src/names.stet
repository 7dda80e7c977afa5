// A name or a skill, as it's read from the day's file. It has often been pasted there.
import format { Levels, Reader, Writer }
import json { Json }
import unicode

pub type Name { pub readonly text: Text } where is_name(text)

// It isn't blank, and has no control character, tab or direction mark.
fn is_name(text: Str) -> Bool {
  not key_of(text).is_empty() and not text.chars.any(c => c.is_unsafe_to_print())
}

// The reader is written by hand, so that it can say which character it refuses.
pub Name is Json {
  fn put_to(self, edit out: json.Out, _depth: Levels) { out.put_text(@text) }

  fn get_from<I: Reader of json.In>(edit input: I, _depth: Levels) -> Name? {
    text = tidied(try input.text())
    if is_name(text) { return Name { text } }
    match text.chars.first_where(c => c.is_unsafe_to_print()) {
      some(refused) => input.is_unlike(refusals[refused])
      none => input.is_unlike("must be one line of text that isn't blank")
    }

    none
  }
}

// A control character can't be seen, so its message gives its code. A reader only takes a message
// that outlives it, so these are all made when the program is built.
const refusals: Map<Char, Text> = refusal_for_each_char()

fn refusal_for_each_char() -> Map<Char, Text> {
  var messages = Map<Char, Text>()
  for code in u32(0)..0x11_0000 {
    if Char.of(code) is some(c) and c.is_unsafe_to_print() {
      messages[c] =
        "must be one line of text, but has the character U+{Int(c).hex(4).upper_ascii()}"
    }
  }

  messages
}

pub fn Name.key(self) -> Text { key_of(@text) }

// Two names are the same if they differ only in case, in spacing or in characters that can't be
// seen.
pub fn key_of(name: Str) -> Text {
  visible = Text.from_chars(name.chars.filter(c => not unicode.is_default_ignorable(c)))
  unicode.name_key(unicode.words(visible).join(" "))
}

fn tidied(written: Str) -> Text {
  Text.from_chars(written.chars.filter(c => not sets_direction(c))).replace("\t", " ")
}

// These have Unicode's property Bidi_Control.
fn sets_direction(c: Char) -> Bool {
  c is '\u{61c}' | '\u{200e}' | '\u{200f}' | '\u{202a}'..='\u{202e}' | '\u{2066}'..='\u{2069}'
}
