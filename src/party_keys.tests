// Gives the relay's code the keys that the tests' client signs with.
import ./client { Identity }
import ./parties { Party }
import ./signing { SigningKey }

pub fn keys_of(identities: [Identity]) -> Map<Party, SigningKey> {
  Map.of(identities, identity => {
    party: Party = match identity.role {
      :hub => :hub(identity.name)
      :homeowner => :homeowner(identity.name)
      :technician => :technician(identity.name)
    }

    (party, SigningKey.from_hex(identity.hex_key()) else panic("it's a key"))
  })
}
