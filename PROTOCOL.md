# The protocol
Hubs, homeowners and technicians are *parties*. Each has a key of 32 bytes, and sends UDP datagrams
of up to 65,507 bytes to the relay's one port. Numbers are big-endian.

| Part | Bytes |
|-|-|
| text | a length (1), and that many bytes |
| name | a text of 1 to 32 of `a-z`, `0-9` and `-` |
| party | a role (1), and a name. The roles are 1 hub, 2 homeowner and 3 technician. A hub and a homeowner use their home's name |
| tag | the HMAC-SHA-256 (32) of all that comes before it in the datagram |

## Dialing in
| Datagram | Bytes | Signed with |
|-|-|-|
| hello | `1`, party, random nonce (32), tag | the party's key |
| welcome | `2`, run (16), session (8), tag | the party's key. This tag covers the hello's nonce too, as if that came after the session |

A datagram that isn't properly signed gets no answer.
