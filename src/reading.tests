// Picks figures out of what a player is told.
const digits = ascii_set("0123456789")

// The number that comes straight after the first `lead`.
pub fn number_after(text: Str, lead: Str) -> Int? {
  rest = try text.cut_text(lead).1
  rest[..rest.bytes.skip(0, digits)].to_int()
}
