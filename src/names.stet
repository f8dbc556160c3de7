// The names of machines, and of the hosts in their reports.

// What a machine is registered as. It's in lower case, so that two spellings can't name one
// machine.
pub type Name = Text
  where is_name(it),
    "must be 1 to 63 of a-z, 0-9, '-', '_' and '.', and start with a letter or digit"

pub fn is_name(text: Str) -> Bool {
  1 <= text.size <= 63
    and text[0] is 'a'..='z' | '0'..='9'
    and text.bytes.all(byte => byte is 'a'..='z' | '0'..='9' | '-' | '_' | '.')
}

// Whatever an agent saw at the other end of a connection, with A-Z read as a-z. It's an outside
// host unless it's the name of a registered machine.
pub type Host = Text where it.bytes.all(byte => byte is not 'A'..='Z')
