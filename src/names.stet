// What an owner's name looks like. Nothing checks that the person exists.

pub type Owner = Text where is_name(it)

// A name is `@` and then parts that are joined by single slashes, or it's a part, `@` and a part.
pub fn is_name(word: Str) -> Bool {
  (user, some(rest)) = word.cut('@') else return false
  if user.is_empty() { rest.split('/').all(is_part) } else { is_part(user) and is_part(rest) }
}

fn is_part(text: [u8]) -> Bool {
  text.any(is_letter_or_digit)
    and text.all(byte => is_letter_or_digit(byte) or byte is '.' | '_' | '-' | '+')
}

fn is_letter_or_digit(byte: u8) -> Bool { byte.is_letter() or byte.is_digit() }
