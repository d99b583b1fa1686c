// Where the installer has declared that messages hold addresses.

// An endpoint is an address and then a port. Both are big-endian.
pub table FieldKind | size: Size {
  address           | 4
  endpoint          | 6
}

pub data Field { kind: FieldKind, offset: u16 }

pub fn Field.end(self) -> Size { @offset + @kind.size }

// Describes the messages that start with `prefix`, and go to or come from `port` on a device.
pub data Layout { port: u16, prefix: List<u8>, fields: List<Field> }

// Rewriting a field mustn't change another field, or which layout the message has. Otherwise it
// couldn't be undone.
pub type LayoutError = fields_overlap(port: u16) | ambiguous(port: u16)

LayoutError is Shown {
  fn text(self) -> LogLine {
    match self {
      :fields_overlap(port) => "a field for port {port} overlaps another, or its starts_with"
      :ambiguous(port) => "one message for port {port} could match two declarations"
    }
  }
}

pub type Layouts { by_port: Map<u16, List<Layout>> }

pub fn Layouts.new(layouts: [Layout]) -> Layouts fails LayoutError {
  var by_port = Map<u16, List<Layout>>()
  for layout in layouts {
    if layout.has_overlap() { fail :fields_overlap(layout.port) }
    edit others = by_port.get_or_insert(layout.port, [])
    if others.any(other => other.could_match_with(layout)) { fail :ambiguous(layout.port) }
    others.push(layout)
  }

  Layouts { by_port }
}

fn Layout.has_overlap(self) -> Bool {
  var free_from = @prefix.size
  for field in @fields.sorted_by(field => field.offset) {
    if field.offset < free_from { return true }
    free_from = field.end()
  }

  false
}

fn Layout.could_match_with(self, other: Layout) -> Bool {
  @prefix.starts_with(other.prefix) or other.prefix.starts_with(@prefix)
}

pub fn Layouts.fields_of(self, device_port: u16, message: [u8]) -> [Field] {
  candidates = @by_port.get(device_port) else return []
  layout = candidates.first_where(layout => message.starts_with(layout.prefix)) else return []
  layout.fields
}
