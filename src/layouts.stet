// Where the installer has declared that messages hold addresses.

// An endpoint is an address and then a port. Both are big-endian.
pub table FieldKind | size: Size {
  address           | 4
  endpoint          | 6
}

pub data Field { kind: FieldKind, offset: u16 }

pub fn Field.end(self) -> Size { @offset + @kind.size }

pub type DevicePort = any_port | number(u16)

DevicePort is Shown {
  fn text(self) -> LogLine {
    match self {
      :any_port => "any port"
      :number(port) => "port {port}"
    }
  }
}

// Describes the messages that start with `prefix`, and go to or come from `port` on a device.
pub data Layout { port: DevicePort, prefix: List<u8>, fields: List<Field> }

// Rewriting a field mustn't change another field, or which layout the message has. Otherwise it
// couldn't be undone.
pub type LayoutError = fields_overlap(DevicePort) | ambiguous(DevicePort) | matches_everything

LayoutError is Shown {
  fn text(self) -> LogLine {
    match self {
      :fields_overlap(port) => "a field for {port} overlaps another, or its starts_with"
      :ambiguous(port) => "one message for {port} could match two declarations"
      :matches_everything => "a declaration for any port needs a starts_with"
    }
  }
}

pub type Layouts { by_port: Map<u16, List<Layout>>, for_any_port: List<Layout> }
  claim every _, layouts in @by_port {
    are_unambiguous(layouts) and every layout in layouts { layout.is_well_formed() }
  }
  claim are_unambiguous(@for_any_port) and every layout in @for_any_port { layout.is_well_formed() }
  claim every _, layouts in @by_port {
    every one in layouts {
      every other in @for_any_port {
        not one.prefix.is_prefix_of(other.prefix) and not other.prefix.is_prefix_of(one.prefix)
      }
    }
  }

pub spec fn are_apart(fields: [Field]) -> Bool {
  every i in 0..fields.size {
    every j in 0..i {
      fields[i].end() <= fields[j].offset or fields[j].end() <= fields[i].offset
    }
  }
}

spec fn Layout.is_well_formed(self) -> Bool {
  are_apart(@fields) and every field in @fields { field.offset >= @prefix.size }
}

spec fn are_unambiguous(layouts: [Layout]) -> Bool {
  every i in 0..layouts.size {
    every j in 0..layouts.size {
      i == j or not layouts[i].prefix.is_prefix_of(layouts[j].prefix)
    }
  }
}

spec fn Layouts.declares(self, port: u16, layout: Layout) -> Bool {
  @for_any_port.has(layout) or (@by_port.get(port) is some(layouts) and layouts.has(layout))
}

pub spec fn Layouts.matches_on_any_port(self, message: [u8]) -> Bool {
  any layout in @for_any_port { layout.prefix.is_prefix_of(message) }
}

pub fn Layouts.new(layouts: [Layout]) -> Layouts fails LayoutError {
  claim if succeeds {
    every port: u16, one: Layout {
      result.declares(port, one)
        == (layouts.has(one) and (one.port is :any_port or one.port == :number(port)))
    }
  }

  claim if succeeds {
    every one: Layout {
      result.for_any_port.has(one) == (layouts.has(one) and one.port is :any_port)
    }
  }

  var by_port = Map<u16, List<Layout>>(), for_any_port = List<Layout>()
  for at, layout in layouts {
    invariant every port: u16, one: Layout {
      (by_port.get(port) is some(kept) and kept.has(one))
        == (layouts[..at].has(one) and one.port == :number(port))
    }

    invariant every one: Layout {
      for_any_port.has(one) == (layouts[..at].has(one) and one.port is :any_port)
    }

    if layout.has_overlap() { fail :fields_overlap(layout.port) }
    match layout.port {
      :any_port => {
        if layout.prefix.is_empty() { fail :matches_everything }
        layout.check_differs_from(layouts[..at])
        for_any_port.push(layout)
      }
      :number(port) => {
        edit others = by_port.get_or_insert(port, [])
        layout.check_differs_from(others)
        layout.check_differs_from(for_any_port)
        others.push(layout)
      }
    }
  }

  Layouts { by_port, for_any_port }
}

fn Layout.has_overlap(self) -> Bool {
  claim result or @is_well_formed()

  var free_from = @prefix.size
  in_order = @fields.sorted_by(field => field.offset)
  for at, field in in_order {
    invariant free_from >= @prefix.size and are_apart(in_order[..at])
    invariant every done in in_order[..at] {
      @prefix.size <= done.offset and done.end() <= free_from
    }

    if field.offset < free_from { return true }
    free_from = field.end()
  }

  false
}

fn Layout.check_differs_from(self, others: [Layout]) fails LayoutError {
  if others.any(other => other.could_match_with(self)) { fail :ambiguous(@port) }
}

fn Layout.could_match_with(self, other: Layout) -> Bool {
  @prefix.starts_with(other.prefix) or other.prefix.starts_with(@prefix)
}

pub fn Layouts.fields_of(self, device_port: u16, message: [u8]) -> [Field] {
  claim are_apart(result)

  // They're the fields of the layout that the message matches, and there are none if it matches
  // none.
  claim every one: Layout {
    if @declares(device_port, one) and one.prefix.is_prefix_of(message) { result == one.fields }
  }

  claim result.is_empty() or any one: Layout {
    @declares(device_port, one) and one.prefix.is_prefix_of(message)
  }

  if @for_any_port.first_where(layout => message.starts_with(layout.prefix)) is some(layout) {
    return layout.fields
  }

  candidates = @by_port.get(device_port) else return []
  layout = candidates.first_where(layout => message.starts_with(layout.prefix)) else return []
  layout.fields
}

pub spec fn differ_only_in(fields: [Field], message: [u8], other: [u8]) -> Bool {
  message.size == other.size and every at in 0..message.size {
    message[at] == other[at] or any field in fields { field.offset <= at < field.end() }
  }
}

// A message has the same fields after they've been rewritten.
pub proof fn rewriting_keeps_the_layout(layouts: Layouts, port: u16, message: [u8], other: [u8]) {
  require differ_only_in(layouts.fields_of(port, message), message, other)

  claim layouts.fields_of(port, other) == layouts.fields_of(port, message)
}
