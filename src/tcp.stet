// What the relay knows of TCP (RFC 9293). It goes by a segment's flags, and never by its sequence
// numbers.

const fin: u8 = 0x01
const syn: u8 = 0x02
const rst: u8 = 0x04
const ack: u8 = 0x10

// A segment's header without its ports, checksum and options.
pub data Segment {
  sequence: u32,
  acknowledgment: u32,
  offset: u8,  // Its top four bits are the header's size in words, counting the options.
  flags: u8,
  window: u16,
  urgent: u16,
}

pub fn Segment.header_size(self) -> Size { Int(@offset / 16) * 4 }

fn Segment.has(self, flag: u8) -> Bool { (@flags & flag) != 0 }

// A device never sends one of these, since it only answers.
pub fn Segment.is_bare_syn(self) -> Bool {
  claim result == ((@flags & 0x12) == 0x02)

  @has(syn) and not @has(ack)
}

pub fn Segment.is_opening(self) -> Bool {
  claim result == ((@flags & 0x17) == 0x02)

  @is_bare_syn() and not @has(fin) and not @has(rst)
}

// What has passed in a connection since it was started.
pub data Progress {
  is_answered: Bool = false,
  is_reset: Bool = false,
  has_technician_finished: Bool = false,
  has_device_finished: Bool = false,
}

pub fn Progress.is_closed(self) -> Bool {
  @is_reset or (@has_technician_finished and @has_device_finished)
}

pub fn Progress.is_live(self) -> Bool { @is_answered and not @is_closed() }

pub fn Progress.after_technician(self, segment: Segment) -> Progress {
  if segment.is_opening() and @is_closed() { return Progress {} }
  Progress {
    ..self,
    is_reset: @is_reset or segment.has(rst),
    has_technician_finished: @has_technician_finished or segment.has(fin),
  }
}

pub fn Progress.after_device(self, segment: Segment) -> Progress {
  Progress {
    ..self,
    is_answered: true,
    is_reset: @is_reset or segment.has(rst),
    has_device_finished: @has_device_finished or segment.has(fin),
  }
}
