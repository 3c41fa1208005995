// The names of dyers and banners. Everyone sees them, so they can't hold anything that would pass
// for part of a message.

pub const max_size = 16

pub type Name = Text where is_name(it)

fn is_name(text: Str) -> Bool {
  1 <= text.size <= max_size and text.bytes.all(c => c is 'a'..='z' | '0'..='9' | '-')
}
