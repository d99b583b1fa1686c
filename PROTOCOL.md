# The protocol
Hubs, homeowners and technicians are *parties*. Each has a key of 32 bytes, and sends UDP datagrams
of up to 65,507 bytes to the relay's one port. Numbers are big-endian.

| Part | Bytes |
|-|-|
| text | a length (1), and that many bytes |
| name | a text of 1 to 32 of `a-z`, `0-9` and `-` |
| serial | a text of 1 to 64 printable ASCII characters |
| address | an IPv4 address (4) |
| packet | a whole UDP, TCP or ping packet in IPv4, of up to 65,000 bytes. It has no IP options, and isn't a fragment |
| party | a role (1), and a name. The roles are 1 hub, 2 homeowner and 3 technician. A hub and a homeowner use their home's name |
| tag | the HMAC-SHA-256 (32) of all that comes before it in the datagram |

## Dialing in
| Datagram | Bytes | Signed with |
|-|-|-|
| hello | `1`, party, random nonce (32), tag | the party's key |
| welcome | `2`, run (16), session (8), tag | the party's key. This tag covers the hello's nonce too, as if that came after the session |
| frame to the relay | `3`, party, session (8), frame number (8), request, tag | the session's key |
| frame from the relay | `4`, frame number (8), the number of the frame that it answers or else 0 (8), notice, tag | the session's key |

The session's key is the HMAC-SHA-256, under the party's key, of `0`, run and session. A party has
one session at a time, which begins with its first frame and replaces any earlier one.

Each side numbers its frames from 1, and drops a frame unless its number is higher than any that it
has accepted in that session. A datagram that's dropped, or isn't properly signed, gets no answer.
The relay never sends anything twice, so if no answer comes, repeat the request in a new frame. If
that gets none either, dial in again, since the relay may have restarted. A packet or a late answer may
arrive first, so go by the number of the frame that a notice answers.

The relay writes to the address of a party's latest frame. It stops after two minutes of silence,
or once it hears another party at that address. So give each party its own socket, and ping every
25 seconds or so.

A homeowner's or a technician's session goes *stale* once more than two minutes pass without a frame of it
being accepted, even one whose request is refused. For its first frame, that's counted from the welcome
that offered that session, whatever other hellos arrive. A stale session stays stale. It can do everything
but open a visit or send a packet, so dial in again for those. It still gets replies.

When an "end a visit" is answered *done*, every other session that has so far been offered to that
homeowner goes stale too, whichever technician it names, and even if no visit was open. The session that
sent it stays as it was, and later ones start fresh.

## Requests
| Request | From | Bytes | Answer |
|-|-|-|-|
| ping | anyone | `1` | done |
| open a visit | homeowner | `2`, technician (name) | done |
| end a visit | homeowner | `3`, technician (name) | done |
| show visitors | homeowner | `4` | visitors |
| list devices | hub | `5`, the hub's own address, and for each device its address and serial | done, once every device has a stand-in on disk |
| show devices | technician | `6`, home (name) | devices |
| send | technician | `7`, a packet from 100.64.0.1 to a stand-in | none. The hub gets *to device* |
| reply | hub | `8`, the serial of the device that sent it, a packet from that device to the hub | none. The technician gets *to technician* |

A list replaces the earlier one at once. A hub sends one in each new session and whenever it changes,
and repeats it until it's answered. One that's refused as `malformed`, `too_fast` or `bad_list` still
drops the earlier one, so no packet passes until the hub has sent another.

## Notices
| Notice | Bytes |
|-|-|
| done | `1` |
| refused | `2`, reason (text) |
| visitors | `3`, and the name of each technician whose visit is open |
| devices | `4`, and for each device its stand-in, its address in the house and its serial |
| to device | `5`, serial, a packet from the hub's address to that device's |
| to technician | `6`, a packet from a stand-in to 100.64.0.1 |

| Reason | Meaning |
|-|-|
| `malformed` | The request can't be read |
| `too_fast` | The party has used its 20,000 units for this second. A request costs 1, and 1 more for each whole KiB. Listing or showing devices costs another 1,000. A homeowner's ending a visit is free |
| `wrong_role` | That kind of party can't make this request |
| `stale_session` | This session is stale, so it can't open a visit or send a packet. Visits and conversations carry on. Only `too_fast`, `malformed`, and `bad_packet` for a packet that's damaged or of another kind, come before this |
| `unknown_technician` | The installer has no technician of that name |
| `too_many_visits` | The house has 8 open visits already |
| `no_visit` | This technician has no open visit to that house, or there's no such house |
| `hub_offline` | The house's hub isn't connected, or has no list in effect |
| `bad_list` | The list has an address or a serial twice (counting the hub's address), an address that isn't private (RFC 1918), or over 512 devices |
| `no_stand_ins_left` | The home has used all 1,022 of its stand-ins. The list is in effect for the devices that have one |
| `not_saved` | New stand-ins couldn't be saved, so try again later. The list is in effect for the devices that have one |
| `bad_packet` | The packet is damaged or of another kind, or a technician's isn't from 100.64.0.1 |
| `unknown_device` | The hub's list doesn't have that device, or has it at another address |
| `no_conversation` | No technician is talking to that device through that port, in that kind of packet. Or a TCP segment has no connection, and can't start one |
| `technician_offline` | The technician who asked isn't connected |
| `untranslatable` | The packet has an address that couldn't be translated back, or a private one that isn't in the hub's list, or a technician's uses more than eight of their ports |
| `short_message` | The packet's message ends before one of its declared fields does |

## Conversations
Every conversation is of one kind, and only packets of that kind enter it. The relay gives it a port on
the hub, from 49152 to 65535, so a hub should keep those free. One number may serve a conversation of
each kind. The hub sends a *to device* packet from that port, and wraps what arrives there in a *reply*.
A conversation follows its device's serial number, survives dialing in again, and ends with the visit.
A refused packet changes no conversation, and the relay makes no packets of its own.

The relay only knows what a hub tells it, and a list can be lost or late. So a hub must drop a *to
device* packet unless that serial is still at that address, and must name the true sender in a *reply*.

### UDP
A conversation is one port of one technician's, talking to one device. The device may reply any number
of times, and from any port.

A declared endpoint in a technician's message may name any port of 100.64.0.1. That starts or continues
the conversation between that port and the packet's device, just as if they had written from it, so the
device may write there at once. Their packet may use eight different ports at most, counting the one that
it's sent from. One with more gets `untranslatable`, if no other reason applies.

A declared endpoint in a device's message may name the hub port of any UDP conversation between that
device and the technician that the packet is for, and there's no limit on how many. Any other port of the
hub gets `untranslatable`, even one that's in use for another technician or device, since it couldn't be
translated back. A device's packet starts no conversation, and doesn't count as a write to one.

### Ping
A technician may send an ICMP echo request, and a hub an echo reply, each with code 0. Any other ICMP, a
header that's cut short or a wrong checksum is `bad_packet`.

The identifier plays the part of a port. A conversation is one identifier of one technician's, talking to
one device. The house sees the hub's port as the identifier, and the technician gets their own back.

### TCP
A *connection* is a conversation between one port of one technician's and one port of one device. Each
has its own port on the hub, which mustn't answer or reset what arrives there by itself.

- Only a technician's *opening* segment starts one: SYN set, and ACK, FIN and RST clear. Any other segment
  of theirs that has no connection gets `no_conversation`, if no other reason applies.
- The device may answer only from the connection's port. A segment from another port, or with SYN set and
  ACK clear, gets `no_conversation`.
- Sequence numbers, flags, window, options and data pass unchanged, and the relay doesn't judge sequence
  numbers. A header whose length is under 20 bytes or runs past the packet is `bad_packet`. So is a wrong
  checksum, and 0 doesn't excuse one as it does in UDP.
- A connection is *closed* once a reset has passed either way, or a FIN has passed both ways. It's *live*
  if a segment from the device has passed and it isn't closed.
- A closed connection still carries segments, so that last acknowledgements and repeats arrive. An opening
  segment starts it afresh, on the same hub port, neither live nor closed. On any other connection, an
  opening segment is just passed on.

### Making room
A technician may have 1,024 conversations of each kind in a house. One more replaces the one of that kind
that they wrote to least recently. For TCP, that's chosen among those that aren't live, and a live one is
taken only if all 1,024 are.

A technician's packet counts as a write to each conversation that it uses, and none of those is dropped
to make room for another of them. Those that were last written to by the same packet may later make room
in any order.

## Translation
A packet's source and destination, and the fields that the installer has declared in a UDP message, are
all translated like this. The checksums are made again, and nothing else changes.

| The technician sees | The house sees |
|-|-|
| A stand-in from this house's block | The address that the device is listed at |
| 100.64.0.1 | The hub's address |
| 100.64.0.1 with a port | The hub's address with the hub port of that port's conversation with the packet's device |
| Any other address that's neither in 100.64.0.0/10 nor private (RFC 1918) | The same |

A packet with anything else is refused as `untranslatable`. That includes another house's stand-in, a
private address that's neither the hub's nor a listed device's, a listed address that a technician writes
as the house sees it, and any other port of the hub.
