// A client for the tests, which is written from PROTOCOL.md and uses none of the relay's code.
import codec
import sha256

pub table Role | code: u8 {
  hub          | 1
  homeowner    | 2
  technician   | 3
}

pub data Identity { role: Role, name: Text }

pub fn hub(name: Str) -> Identity { Identity { role: :hub, name } }
pub fn homeowner(name: Str) -> Identity { Identity { role: :homeowner, name } }
pub fn technician(name: Str) -> Identity { Identity { role: :technician, name } }

pub fn Identity.key(self) -> [u8; 32] { sha256.sha256("{@role.name} {@name}") }
pub fn Identity.hex_key(self) -> Text { codec.hex(@key()) }

pub fn short_text(text: Str) -> List<u8> { concat([[u8(text.size)], text]) }

pub fn signed(key: [u8], bytes: [u8]) -> List<u8> {
  concat([bytes, sha256.hmac(key, bytes).to_send()])
}

pub const nonce = [u8(7); 32]

pub fn Identity.hello(self) -> List<u8> {
  signed(@key(), concat([[1, @role.code], short_text(@name), nonce]))
}

pub fn Identity.is_welcome(self, datagram: [u8]) -> Bool {
  datagram.size == 57
    and datagram[0] == 2
    and sha256.verify(@key(), concat([datagram[..25], nonce]), datagram[25..])
}
