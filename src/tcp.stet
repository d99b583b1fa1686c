// What the relay knows of TCP (RFC 9293). It goes by a segment's flags, and never by its sequence
// numbers.

const fin: u8 = 0x01
const syn: u8 = 0x02
const rst: u8 = 0x04
const ack: u8 = 0x10

// A segment's header without its ports, checksum and options.
pub data Segment {
  sequence: u32,
  acknowledgment: u32,
  offset: u8,  // Its top four bits are the header's size in words, counting the options.
  flags: u8,
  window: u16,
  urgent: u16,
}

pub fn Segment.header_size(self) -> Size { Int(@offset / 16) * 4 }

fn Segment.has(self, flag: u8) -> Bool { (@flags & flag) != 0 }

// A device never sends one of these, since it only answers.
pub fn Segment.is_bare_syn(self) -> Bool { @has(syn) and not @has(ack) }

pub fn Segment.is_opening(self) -> Bool { @is_bare_syn() and not @has(fin) and not @has(rst) }
