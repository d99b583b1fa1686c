// Where the installer has declared that messages hold addresses.

// An endpoint is an address and then a port. Both are big-endian.
pub table FieldKind | size: Size {
  address           | 4
  endpoint          | 6
}

pub data Field { kind: FieldKind, offset: u16 }

pub fn Field.end(self) -> Size { @offset + @kind.size }

// Describes the messages that start with `prefix`, and go to or come from `port` on a device.
pub data Layout { port: u16, prefix: List<u8>, fields: List<Field> }

// Rewriting a field mustn't change another field, or which layout the message has. Otherwise it
// couldn't be undone.
pub type LayoutError = fields_overlap(port: u16) | ambiguous(port: u16)

LayoutError is Shown {
  fn text(self) -> LogLine {
    match self {
      :fields_overlap(port) => "a field for port {port} overlaps another, or its starts_with"
      :ambiguous(port) => "one message for port {port} could match two declarations"
    }
  }
}

pub type Layouts { by_port: Map<u16, List<Layout>> }
  claim every _, layouts in @by_port {
    are_unambiguous(layouts) and every layout in layouts { layout.is_well_formed() }
  }

pub spec fn are_apart(fields: [Field]) -> Bool {
  every i in 0..fields.size {
    every j in 0..i {
      fields[i].end() <= fields[j].offset or fields[j].end() <= fields[i].offset
    }
  }
}

spec fn Layout.is_well_formed(self) -> Bool {
  are_apart(@fields) and every field in @fields { field.offset >= @prefix.size }
}

spec fn are_unambiguous(layouts: [Layout]) -> Bool {
  every i in 0..layouts.size {
    every j in 0..layouts.size {
      i == j or not layouts[i].prefix.is_prefix_of(layouts[j].prefix)
    }
  }
}

spec fn Layouts.declares(self, port: u16, layout: Layout) -> Bool {
  @by_port.get(port) is some(layouts) and layouts.has(layout)
}

pub fn Layouts.new(layouts: [Layout]) -> Layouts fails LayoutError {
  claim if succeeds {
    every port: u16, one: Layout {
      result.declares(port, one) == (layouts.has(one) and one.port == port)
    }
  }

  var by_port = Map<u16, List<Layout>>()
  for at, layout in layouts {
    invariant every port: u16, one: Layout {
      (by_port.get(port) is some(kept) and kept.has(one))
        == (layouts[..at].has(one) and one.port == port)
    }

    if layout.has_overlap() { fail :fields_overlap(layout.port) }
    edit others = by_port.get_or_insert(layout.port, [])
    if others.any(other => other.could_match_with(layout)) { fail :ambiguous(layout.port) }
    others.push(layout)
  }

  Layouts { by_port }
}

fn Layout.has_overlap(self) -> Bool {
  claim result or @is_well_formed()

  var free_from = @prefix.size
  in_order = @fields.sorted_by(field => field.offset)
  for at, field in in_order {
    invariant free_from >= @prefix.size and are_apart(in_order[..at])
    invariant every done in in_order[..at] {
      @prefix.size <= done.offset and done.end() <= free_from
    }

    if field.offset < free_from { return true }
    free_from = field.end()
  }

  false
}

fn Layout.could_match_with(self, other: Layout) -> Bool {
  @prefix.starts_with(other.prefix) or other.prefix.starts_with(@prefix)
}

pub fn Layouts.fields_of(self, device_port: u16, message: [u8]) -> [Field] {
  claim are_apart(result)

  // They're the fields of the layout that the message matches, and there are none if it matches
  // none.
  claim every one: Layout {
    if @declares(device_port, one) and one.prefix.is_prefix_of(message) { result == one.fields }
  }

  claim result.is_empty() or any one: Layout {
    @declares(device_port, one) and one.prefix.is_prefix_of(message)
  }

  candidates = @by_port.get(device_port) else return []
  layout = candidates.first_where(layout => message.starts_with(layout.prefix)) else return []
  layout.fields
}

pub spec fn differ_only_in(fields: [Field], message: [u8], other: [u8]) -> Bool {
  message.size == other.size and every at in 0..message.size {
    message[at] == other[at] or any field in fields { field.offset <= at < field.end() }
  }
}

// A message has the same fields after they've been rewritten.
pub proof fn rewriting_keeps_the_layout(layouts: Layouts, port: u16, message: [u8], other: [u8]) {
  require differ_only_in(layouts.fields_of(port, message), message, other)

  claim layouts.fields_of(port, other) == layouts.fields_of(port, message)
}
