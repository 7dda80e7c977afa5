// A name or a skill, as it's read from the day's file. It has often been pasted there.
import unicode

pub type Name { pub readonly text: Text } where is_name(text)

// It isn't blank, and has no control character, tab or direction mark.
fn is_name(text: Str) -> Bool {
  not key_of(text).is_empty() and not text.chars.any(c => c.is_unsafe_to_print())
}

pub const rule = "must be one line of text that isn't blank"

pub Name is StandIn {
  rejection = rule

  fn stand_in(self) -> Text { copy @text }

  fn from_stand_in(take written: Text) -> Name? {
    text = tidied(written)
    if is_name(text) { Name { text } } else { none }
  }
}

pub fn Name.key(self) -> Text { key_of(@text) }

// Two names are the same if they differ only in case, in spacing or in characters that can't be
// seen.
pub fn key_of(name: Str) -> Text {
  visible = Text.from_chars(name.chars.filter(c => not unicode.is_default_ignorable(c)))
  unicode.name_key(unicode.words(visible).join(" "))
}

// Returns the first line break or other control character that a name may not have.
pub fn refused_char(written: Str) -> Char? {
  tidied(written).chars.first_where(c => c.is_unsafe_to_print())
}

fn tidied(written: Str) -> Text {
  Text.from_chars(written.chars.filter(c => not sets_direction(c))).replace("\t", " ")
}

// These have Unicode's property Bidi_Control.
fn sets_direction(c: Char) -> Bool {
  c is '\u{61c}' | '\u{200e}' | '\u{200f}' | '\u{202a}'..='\u{202e}' | '\u{2066}'..='\u{2069}'
}
