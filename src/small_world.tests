// The world of the two models, in model.tests and relay.tests. It's small enough for everything to
// collide.

pub type Home = oak | maple
pub type Person = ann | bob
pub type Gadget = lamp | lock | bell
pub type Spot = u8 where it < 3  // Every house uses 192.168.1.10 to 192.168.1.12.

pub const every_spot: List<Spot> = [0, 1, 2]

pub fn at_spot(spot: Spot) -> Text { "192.168.1.{10 + spot}" }

// Returns the stand-in at this place in a home's block.
pub fn at_slot(home: Home, slot: Int) -> Text { "100.64.{4 + 4 * Int(home)}.{1 + slot}" }
