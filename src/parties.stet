// Those who dial in to the relay.

// The name of a home or a technician.
pub type Name = Text where is_name(it), "must be 1 to 32 of a-z, 0-9 and -"

fn is_name(text: Str) -> Bool {
  1 <= text.size <= 32 and text.bytes.all(c => c is 'a'..='z' | '0'..='9' | '-')
}

// A hub and a homeowner go by the name of their home.
pub type Party = hub(Name) | homeowner(Name) | technician(Name)
