// A builder's name. Other players see it, so it can't hold spaces or control characters.
pub type Name = Text where is_name(it)

fn is_name(text: Str) -> Bool {
  1 <= text.size <= 16 and text.bytes.all(c => c is 'a'..='z' | '0'..='9' | '-')
}
