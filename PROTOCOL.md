# The protocol
Hubs, homeowners and technicians are *parties*. Each has a key of 32 bytes, and sends UDP datagrams
of up to 65,507 bytes to the relay's one port. Numbers are big-endian.

| Part | Bytes |
|-|-|
| text | a length (1), and that many bytes |
| name | a text of 1 to 32 of `a-z`, `0-9` and `-` |
| party | a role (1), and a name. The roles are 1 hub, 2 homeowner and 3 technician. A hub and a homeowner use their home's name |
| tag | the HMAC-SHA-256 (32) of all that comes before it in the datagram |

## Dialing in
| Datagram | Bytes | Signed with |
|-|-|-|
| hello | `1`, party, random nonce (32), tag | the party's key |
| welcome | `2`, run (16), session (8), tag | the party's key. This tag covers the hello's nonce too, as if that came after the session |
| frame to the relay | `3`, party, session (8), frame number (8), request, tag | the session's key |
| frame from the relay | `4`, frame number (8), the number of the frame that it answers or else 0 (8), notice, tag | the session's key |

The session's key is the HMAC-SHA-256, under the party's key, of `0`, run and session. A party has
one session at a time, which begins with its first frame and replaces any earlier one.

Each side numbers its frames from 1, and drops a frame unless its number is higher than any that it
has accepted in that session. A datagram that's dropped, or isn't properly signed, gets no answer.
The relay never sends anything twice, so if no answer comes, repeat the request in a new frame. If
that gets none either, dial in again, since the relay may have restarted.

The relay writes to the address of a party's latest frame. It stops after two minutes of silence,
or once it hears another party at that address. So give each party its own socket, and ping every
25 seconds or so.

## Requests
| Request | From | Bytes | Answer |
|-|-|-|-|
| ping | anyone | `1` | done |
| open a visit | homeowner | `2`, technician (name) | done |
| end a visit | homeowner | `3`, technician (name) | done |
| show visitors | homeowner | `4` | visitors |

## Notices
| Notice | Bytes |
|-|-|
| done | `1` |
| refused | `2`, reason (text) |
| visitors | `3`, and the name of each technician whose visit is open |

| Reason | Meaning |
|-|-|
| `malformed` | The request can't be read |
| `wrong_role` | That kind of party can't make this request |
| `unknown_technician` | The installer has no technician of that name |
| `too_many_visits` | The house has 8 open visits already |
