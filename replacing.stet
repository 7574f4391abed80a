// What it means to replace the names in a stream. Only claims use this, and it calls none of the
// package's code.

// Whether the text from an offset on is a name, or as much of it as the text has room for.
pub spec fn agrees_at(text: [u8], name: [u8], at: Int) -> Bool {
  0 <= at and every k in 0..name.size { at + k >= text.size or text[at + k] == name[k] }
}
