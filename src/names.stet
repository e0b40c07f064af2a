// The names that callers choose.

const code_bytes = ascii_set("ABCDEFGHIJKLMNOPQRSTUVWXYZ0123456789-_")

// Names a ship, a voyage, a route, an item of expense or a key's holder. It has no lower case, so
// that one route can't be spelled in two ways, and it's safe in a path.
pub type Code = Text where is_code(it), "must be 1 to 40 capital letters, digits, - or _"

fn is_code(text: Str) -> Bool {
  1 <= text.size <= 40 and text.bytes.all(byte => code_bytes.has(byte))
}
