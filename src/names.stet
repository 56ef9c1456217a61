// What an owner's name looks like. Nothing checks that the person exists.

pub type Owner = Text where is_name(it)

// A name is `@` and then parts that are joined by single slashes, or it's a part, `@` and a part.
pub fn is_name(word: Str) -> Bool {
  // A name can be printed as it is, and has no comma or bracket that was meant to go around it.
  claim if result { word.has('@') and is_plain(word) }

  (user, some(rest)) = word.cut('@') else return false
  proof plain_parts(rest)
  if user.is_empty() { rest.split('/').all(is_part) } else { is_part(user) and is_part(rest) }
}

pub spec fn is_plain(text: [u8]) -> Bool {
  every byte in text {
    byte is 'a'..='z' | 'A'..='Z' | '0'..='9' | '.' | '_' | '-' | '+' | '@' | '/'
  }
}

proof fn plain_parts(text: [u8]) {
  decreases text.size
  claim if text.parts('/').all(part => is_plain(part)) { is_plain(text) }

  if text.find('/') is some(slash) { plain_parts(text[slash + 1..]) }
}

fn is_part(text: [u8]) -> Bool {
  text.any(is_letter_or_digit)
    and text.all(byte => is_letter_or_digit(byte) or byte is '.' | '_' | '-' | '+')
}

fn is_letter_or_digit(byte: u8) -> Bool { byte.is_letter() or byte.is_digit() }
