// The installer's configuration file.
import codec
import json { Json }
import settings
import ./layouts { DevicePort, Field, Layout, Layouts }
import ./parties { Name, Party }
import ./signing { SigningKey }

data HomeEntry { hub_key: Text, homeowner_key: Text }

type PortEntry = number(u16) | word(Text)

PortEntry is Json { tag = :untagged }

data MessageEntry {
  port: PortEntry,
  starts_with: Text = "",
  addresses: List<u16> = [],
  endpoints: List<u16> = [],
}

data ConfigFile is Json {
  homes: Map<Text, HomeEntry>,
  technicians: Map<Text, Text>,
  messages: List<MessageEntry> = [],
}

pub data Config {
  homes: List<Name>,
  technicians: List<Name>,
  keys: Map<Party, SigningKey>,
  layouts: Layouts,
}

pub fn load(path: Path) -> Config fails settings.Invalid {
  validate(settings.json_file<ConfigFile>(path))
}

fn validate(file: ConfigFile) -> Config fails settings.Invalid {
  var hex_keys = List<(Party, Text)>()
  for home, entry in file.homes {
    hex_keys.push((:hub(parse_name(home)), entry.hub_key))
    hex_keys.push((:homeowner(parse_name(home)), entry.homeowner_key))
  }

  for name, key in file.technicians { hex_keys.push((:technician(parse_name(name)), key)) }

  Config {
    homes: file.homes.keys().map(name => parse_name(name)),
    technicians: file.technicians.keys().map(name => parse_name(name)),
    keys: parse_keys(hex_keys),
    layouts: parse_layouts(file.messages),
  }
}

fn parse_name(text: Str) -> Name fails settings.Invalid {
  // One that's too long may be a key in the wrong place, so the error shows only how it starts.
  shown = if text.size > 32 { "{text.first_bytes(4)}..." } else { Text(text) }
  Name.of(text)
    else fail settings.invalid("--config", "the name {shown} must be 1 to 32 of a-z, 0-9 and -")
}

// Two parties with one key could speak for each other, so that's refused.
fn parse_keys(hex_keys: [(Party, Text)]) -> Map<Party, SigningKey> fails settings.Invalid {
  var keys = Map<Party, SigningKey>(), seen = Set<Text>()
  for (party, hex) in hex_keys {
    keys[party] = SigningKey.from_hex(hex)
      else fail settings.invalid("--config", "the key of {party} must be 64 hex digits")
    if not seen.add(hex.lower_ascii()) {
      fail settings.invalid("--config", "the key of {party} is also someone else's")
    }
  }

  keys
}

fn parse_layouts(entries: [MessageEntry]) -> Layouts fails settings.Invalid {
  layouts = entries.map(entry => parse_layout(entry))
  Layouts(layouts) catch e { fail settings.invalid("--config", "{e}") }
}

fn parse_layout(entry: MessageEntry) -> Layout fails settings.Invalid {
  port: DevicePort = match entry.port {
    :number(number) => :number(number)
    :word("any") => :any_port
    :word(_) => fail settings.invalid("--config", "a port must be a number or \"any\"")
  }

  Layout {
    port,
    prefix: codec.from_hex(entry.starts_with)
      else fail settings.invalid("--config", "starts_with for {port} must be hex"),
    fields: entry.addresses.map(offset => Field { kind: :address, offset })
      + entry.endpoints.map(offset => Field { kind: :endpoint, offset }),
  }
}
