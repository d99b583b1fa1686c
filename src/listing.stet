// Where a hub last said that it and its devices are, on the house's own network.
import ./addresses { Address, is_private }
import ./refusal { Refusal }
import ./stand_ins { Serial }

// This many fit in one datagram, however long their serial numbers are.
pub const max_devices = 512

pub data Device { serial: Serial, address: Address }

pub type Listing { pub readonly hub: Address, pub readonly devices: List<Device> }
  // Each address means one thing, and each device has one address.
  claim every device in @devices { device.address != @hub }
  claim are_distinct(@devices)
  claim is_private(@hub) and every device in @devices { is_private(device.address) }

spec fn are_distinct(devices: [Device]) -> Bool {
  every i in 0..devices.size {
    every j in 0..i {
      devices[i].address != devices[j].address and devices[i].serial != devices[j].serial
    }
  }
}

pub spec fn is_good_list(hub: Address, devices: [Device]) -> Bool {
  devices.size <= 512
    and are_distinct(devices)
    and is_private(hub)
    and every device in devices { device.address != hub and is_private(device.address) }
}

pub fn Listing.new(hub: Address, devices: [Device]) -> Listing fails Refusal {
  claim succeeds == is_good_list(hub, devices)
  claim if succeeds { result.hub == hub and result.devices == devices }

  if devices.size > max_devices or not is_private(hub) { fail :bad_list }
  var accepted = List<Device>()
  for device in devices {
    is_repeat =
      accepted.any(other => other.address == device.address or other.serial == device.serial)
    if is_repeat or device.address == hub or not is_private(device.address) { fail :bad_list }
    accepted.push(device)
  }

  Listing { hub, devices: accepted }
}

pub fn Listing.address_of(self, serial: Serial) -> Address? {
  @devices.first_where(device => device.serial == serial)?.address
}

pub fn Listing.serial_at(self, address: Address) -> Serial? {
  @devices.first_where(device => device.address == address)?.serial
}
