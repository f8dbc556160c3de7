// One rented machine, as it's stored.

// What agents call a machine when they report a connection to it. It's in lower case, so that two
// spellings can't name one machine.
pub type Name = Text
  where is_name(it),
    "must be 1 to 63 of a-z, 0-9, '-', '_' and '.', and start with a letter or digit"

fn is_name(text: Str) -> Bool {
  1 <= text.size <= 63
    and text[0] is 'a'..='z' | '0'..='9'
    and text.bytes.all(byte => byte is 'a'..='z' | '0'..='9' | '-' | '_' | '.')
}

pub type Project = Text where 1 <= it.size <= 200

// Providers quote prices such as 0.0416 an hour. All machines are priced in one currency.
pub type Price = Decimal(4)
pub type HourlyCost = Price where 0 <= it <= 10_000

pub data Machine { owner: Text, project: Project, hourly_cost: HourlyCost }
