// Signs datagrams with HMAC-SHA-256.
import codec
import sha256

pub const tag_size = 32

// A secret that the relay shares with one party. Its field is private, so it can't be logged.
pub type SigningKey { bytes: List<u8> } where bytes.size == 32

pub fn SigningKey.from_hex(text: Str) -> SigningKey? {
  bytes = try codec.from_hex(text)
  if bytes.size == 32 { SigningKey { bytes } } else { none }
}

pub fn SigningKey.tag(self, bytes: [u8]) -> [u8; 32] { sha256.sign(@bytes, bytes).to_send() }

pub fn SigningKey.derive(self, purpose: [u8]) -> SigningKey {
  SigningKey { bytes: copy @tag(purpose)[..] }
}

// Returns whether a datagram ends with the tag of all that comes before it.
pub fn SigningKey.has_signed(self, datagram: [u8]) -> Bool {
  claim result == @is_signer_of(datagram)

  end = datagram.size - tag_size
  end >= 0 and sha256.verify(@bytes, datagram[..end], datagram[end..])
}

// The datagram's last 32 bytes are this key's HMAC-SHA-256 of all the others.
pub spec fn SigningKey.is_signer_of(self, datagram: [u8]) -> Bool {
  end = datagram.size - 32
  end >= 0 and datagram[end..] == sha256.sign(@bytes, datagram[..end]).to_send()
}
