// One house, and who may reach it.
import ./addresses { Address }
import ./listing { Device, Listing }
import ./messages { ShownDevice }
import ./parties { Name }
import ./refusal { Refusal }
import ./stand_ins { Block }

pub const max_visitors = 8

pub type House {
  pub readonly block: Block,
  pub readonly listing: Listing? = none,
  pub readonly visitors: List<Name> = [],
}

pub fn House.new(take block: Block) -> House { House { block } }

// ## Visits

// Opening a visit that's open, or ending one that isn't, does nothing, so either can be repeated.
pub fn House.open_visit(edit self, technician: Name) fails Refusal {
  if @visitors.has(technician) { return }
  if @visitors.size >= max_visitors { fail :too_many_visits }
  @visitors.push(technician)
}

pub fn House.end_visit(edit self, technician: Name) {
  @visitors.retain(visitor => visitor != technician)
}

// ## Devices

// A list that's refused still shows that the earlier one is out of date.
pub fn House.list_devices(edit self, hub: Address, devices: [Device]) fails Refusal {
  @forget_devices()
  @listing = Listing(hub, devices)
}

pub fn House.forget_devices(edit self) { @listing = none }

// Takes up stand-ins that have been saved.
pub fn House.extend_block(edit self, take block: Block) {
  if not block.extends(@block) { panic("the store never takes a stand-in back") }
  @block = block
}

// Returns the listed devices that have a stand-in.
pub fn House.show_devices(self, technician: Name) -> List<ShownDevice> fails Refusal {
  @listing_for(technician).devices.filter_map(device => {
    ShownDevice { stand_in: try @block.stand_in_of(device.serial), device }
  })
}

fn House.listing_for(self, technician: Name) -> read Listing fails Refusal {
  if not @visitors.has(technician) { fail :no_visit }
  @listing else fail :hub_offline
}
