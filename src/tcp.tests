pub fn with_flags(flags: u8) -> Segment {
  Segment { sequence: 0, acknowledgment: 0, offset: 0x50, flags, window: 0, urgent: 0 }
}

test "an opening segment has SYN and none of ACK, FIN and RST, whatever its other flags" {
  for flags in 0..=255 {
    expect with_flags(u8(flags)).is_opening() == (flags % 32 is 0b00010 | 0b01010)
  }
}

data Passed { is_from_device: Bool, flags: u8 }

// PROTOCOL.md's words, about all that has passed since the connection was started.
fn is_closed_by(history: [Passed]) -> Bool {
  history.any(one => (one.flags & 4) != 0) or [true, false].all(side => {
    history.any(one => one.is_from_device == side and (one.flags & 1) != 0)
  })
}

fn check_every_sequel(progress: Progress, history: [Passed], depth: Int) {
  is_closed = is_closed_by(history)
  expect progress.is_closed() == is_closed
  expect progress.is_live() == (history.any(one => one.is_from_device) and not is_closed)
  if depth == 0 { return }

  for flags in [syn, syn | ack, syn | fin, ack, fin | ack, rst] {
    from_device = history + [Passed { is_from_device: true, flags }]
    check_every_sequel(progress.after_device(with_flags(flags)), from_device, depth - 1)

    kept = if flags == syn and is_closed { history[..0] } else { history }
    from_technician = kept + [Passed { is_from_device: false, flags }]
    check_every_sequel(progress.after_technician(with_flags(flags)), from_technician, depth - 1)
  }
}

test "a connection is live or closed as the protocol says, after any five segments" {
  check_every_sequel(Progress {}, [], depth: 5)
}
