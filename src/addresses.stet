// IPv4 addresses, and the range that stand-ins come from.

pub type Address = u32

pub data Endpoint { address: Address, port: u16 }

// 100.64.0.0/10 is set aside for carriers (RFC 6598), so no home network should be using it.
pub const first_stand_in: Address = 0x6440_0000
pub const stand_in_count = 1 << 22

// Every technician's end of the tunnel is 100.64.0.1. Their sessions tell them apart.
pub const technician_address: Address = first_stand_in + 1

// That includes the technician's address, and others that no device has.
pub fn is_in_stand_in_range(address: Address) -> Bool {
  first_stand_in <= address < first_stand_in + stand_in_count
}

// 10.0.0.0/8, 172.16.0.0/12 or 192.168.0.0/16 (RFC 1918).
pub fn is_private(address: Address) -> Bool {
  spec first_two = (address / (1 << 24), address / (1 << 16) % 256)
  claim result == (first_two is (10, _) | (172, 16..=31) | (192, 168))

  address is 0x0a00_0000..=0x0aff_ffff | 0xac10_0000..=0xac1f_ffff | 0xc0a8_0000..=0xc0a8_ffff
}
