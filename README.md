# Every House, Same Addresses

A home automation installer looks after many houses, whose devices all use the same private addresses, so
192.168.1.20 could be a lamp in any of them. This relay lets the installer's technicians reach the right
one, and only while its homeowner allows it. Everyone dials in to the relay over UDP.

- A **hub** is the machine in a house that dials in for it. It lists the house's devices by serial number
  and address, and carries packets between them and the relay.
- A **visit** is a homeowner's permission for one technician to reach all of the devices in their house.
  The homeowner opens it and ends it.
- A **stand-in** is the address that technicians use for a device, from 100.64.0.0/10. No other device in
  any house has it, and it stays the same when the device's own address changes.

During a visit, the technician sends wrapped UDP, TCP and ping packets to the stand-ins. The relay rewrites
their addresses, passes them to that house's hub, and brings each reply back to whoever asked. Traffic is
signed, but **it isn't encrypted**.

This project is only the relay. Real hubs, technicians and homeowners need client programs that speak
[PROTOCOL.md](PROTOCOL.md). [examples/tunnel.py](examples/tunnel.py) is just an example of one, which passes
nothing to a real device or tool.

## Running it

Run these commands in one shell, from the project's top. They need Stet and Python 3.

**1. Build the relay,** which writes tmp/main.

```sh
stet build
```

**2. Configure a home and a technician.** The hub, the homeowner and the technician each get a key of their
own. To add or remove one of them later, or to change a key, edit the file and restart the relay.

```sh
key() { python3 -c 'import secrets; print(secrets.token_hex(32))'; }
umask 077
cat > relay.json <<END
{
  "homes": {"oak": {"hub_key": "$(key)", "homeowner_key": "$(key)"}},
  "technicians": {"ann": "$(key)"}
}
END
```

**3. Start the relay for the first time.**

```sh
tmp/main --listen 127.0.0.1:7400 --config relay.json --data data --first-run &
sleep 1
```

Among its log lines, it prints this once it's ready:

```text
listening on 127.0.0.1:7400
```

**4. Make a visit.** This script uses the example client to play oak's hub, oak's homeowner and Ann.

```sh
cat > tmp/visit.py <<'END'
import json
from tunnel import Refused, Session

relay, config = ("127.0.0.1", 7400), json.load(open("relay.json"))
hub = Session(relay, "hub", "oak", config["homes"]["oak"]["hub_key"])
owner = Session(relay, "homeowner", "oak", config["homes"]["oak"]["homeowner_key"])
ann = Session(relay, "technician", "ann", config["technicians"]["ann"])

hub.list_devices("192.168.1.2", {"lamp": "192.168.1.20"})
owner.open_visit("ann")
lamp = ann.stand_ins("oak")["lamp"]
print("The lamp's stand-in is", lamp)

ann.send(5000, (lamp, 7), b"on?")
serial, back, device, question = hub.next_for_device()
print("The hub gets", question, "for the", serial, "at", device[0])
hub.reply(serial, device, back, b"yes")
source, _, answer = ann.next_reply()
print("Ann gets", answer, "from", source[0])

owner.end_visit("ann")
ann.send(5000, (lamp, 7), b"on?")
try:
    ann.next_reply()
except Refused as reason:
    print("After the visit, her packet is refused:", reason)
END
PYTHONPATH=examples python3 tmp/visit.py
```

```text
The lamp's stand-in is 100.64.4.1
The hub gets b'on?' for the lamp at 192.168.1.20
Ann gets b'yes' from 100.64.4.1
After the visit, her packet is refused: no_visit
```

**5. Stop the relay, and start it again without `--first-run`.**

```sh
kill $! && wait $!
tmp/main --listen 127.0.0.1:7400 --config relay.json --data data &
sleep 1
```

```text
listening on 127.0.0.1:7400
```

A restart ends every visit, and everyone has to dial in again, but the lamp keeps its stand-in. These
commands make another visit, and then stop the relay.

```sh
PYTHONPATH=examples python3 tmp/visit.py
kill $! && wait $!
```

```text
The lamp's stand-in is 100.64.4.1
The hub gets b'on?' for the lamp at 192.168.1.20
Ann gets b'yes' from 100.64.4.1
After the visit, her packet is refused: no_visit
```

### The data folder
The data folder holds the stand-ins, so back it up. Give `--first-run` only the first time. Without it, the
relay won't start if the folder is missing or has none of its data, so a mistyped `--data` can't give the
stand-ins out afresh. With it, the relay won't start if the folder has its data already. Either way it
exits with 2, and changes nothing. `DATA_THERE=1` refuses missing data even with `--first-run`.

## A longer demo

`python3 examples/demo.py tmp/main` starts a relay of its own, with two houses, a lamp that moves, a ping
and a web page. After the relay's log lines, it prints:

```text
maple's lamp says that it's 192.168.1.20, and Ann hears 100.64.4.1
oak's lamp says that it's 192.168.1.20, and Ann hears 100.64.8.1
oak's lamp moves, and a lock takes its address
oak's lamp says that it's 192.168.1.77, and Ann hears 100.64.8.1
Ann pings oak's lamp, and 100.64.8.1 answers: hi
Ann fetches its page: <h1>Lamp settings</h1>
oak's owner ends the visit, and Ann's next packet is refused: no_visit
```

## Addresses inside messages

The relay always rewrites a packet's headers. But some protocols also write addresses inside their UDP
messages, and it only translates those if you declare them, in a list named `messages` beside `homes` and
`technicians` in the configuration:

```json
"messages": [
  {"port": 3671, "starts_with": "06100205", "endpoints": [8, 16]},
  {"port": 3671, "starts_with": "061002060014", "endpoints": [10]},
  {"port": 3671, "starts_with": "061002060012", "endpoints": [10]},
  {"port": 3671, "starts_with": "06100207", "endpoints": [10]},
  {"port": 3671, "starts_with": "06100209", "endpoints": [10]}
]
```

Each of the `messages` declares the address fields in UDP messages that go to or come from `port` on a
device, and begin with the hex bytes in `starts_with`. `addresses` are the offsets of 4-byte addresses,
and `endpoints` are the offsets of addresses that a 2-byte port follows. Fields can't overlap each other or
`starts_with`, and no message may match two entries.

Those above are for a KNXnet/IP connection: its connect request, the response for a tunnel and for device
management, the heartbeat and the disconnect. A response's `starts_with` includes its length, so that an
error response, which ends before the endpoint, passes unchanged. KNX's other messages, such as a search or
a description request, need entries of their own.

An endpoint may name another port of the technician's, as the connect request does for its data. The device
can then write to that port, and name it in its own messages. A technician's packet may use eight ports in all.

Some devices answer from a port that they pick each time. For those, write `"port": "any"`, and the entry
applies to or from every port of a device. It needs a `starts_with` of at least one byte, which may not
begin, or begin with, that of any other entry, whatever that entry's port.

## Known limits

### What the relay carries
- Wrapped packets are UDP, TCP or ping over IPv4, and fragments and IP options are refused.
- ICMP errors, such as "port unreachable", aren't carried.
- The installer declares the address fields, and an address anywhere else in a message isn't translated.
- Addresses inside TCP data, such as a page's links, aren't translated.

### Security
- The tunnel is signed and not encrypted, and source addresses are believed, so someone on the path can
  read a party's traffic, or divert or cut it off until that party's next frame.
- A visit lasts until its homeowner ends it or the relay restarts, so a forgotten one stays open.
- A technician's message may name an address that isn't private, and a device that believes it then sends
  there directly, where ending the visit can't stop it.
- A list that's lost or overtaken leaves the old one in use, and until it's repeated, only the hub's own
  check of the serial number keeps a packet from the wrong device.
- A hub's port may pass to another visitor after a restart, or to a ninth technician, who could then get
  what a device still sends to it.
- Stand-ins show the order in which homes were added.

### Load and capacity
- Floods are for the installer's firewall, since one can crowd out any request, even one to end a visit,
  and copies of a homeowner's or a technician's hello take 8 bytes each, of which the relay keeps up to four
  minutes' worth.
- Heavy traffic within the quotas, such as two port scans at once, can also crowd out another house's "end a
  visit", so repeat that until it's answered.
- A device that keeps its hub over the quota gets the hub's next list refused, which cuts off the whole house.
- A device's packets don't renew a conversation, so a technician's scan from over a thousand UDP ports can
  cut off a data port that they named, without their being told.
- An abandoned connection stays live, so once a technician has about 1,024 in a house, those that they open
  at the same time push each other out.
- A repeat of an old reset marks a reopened connection as closed, so it can be dropped to make room while
  it's in use.
- A home that has listed 1,022 serial numbers gets no more stand-ins, and only its hub is told.

### Backups and the data folder
- Restoring an older backup, or losing the end of a data file after a crash, lets the newest stand-ins be
  given to other devices.
- If the data folder is replaced while the relay runs, it may for a moment confirm a stand-in that another
  device gets after a restart.

## How late an approval or a packet can be
A homeowner's session goes stale after more than two minutes without a frame, and then opens no visit.
So an "open" that's held up on the way still works for up to two minutes after the session's last
accepted frame, or after its welcome if it's the first. Someone on the path who holds back the frames
before it too, and lets one through every two minutes, gains up to two more minutes for each of them.
A homeowner who gets no answer can make sure by ending the visit: once that's answered, no earlier
request can open it, from whichever phone.

A technician's session goes stale by silence in the same way, and then sends no packet. So a packet can be
just as late: up to two minutes after the session's last accepted frame or its welcome, and two more for
each earlier frame that's held back. If their visit ends and another opens in that time, it arrives in the
new one.

## What's proved, and what's only tested
Stet's prover checks SPEC.md's three promises for every input:

1. **A packet never reaches the wrong house, or any house without an open visit.** The relay addresses it
   only to the hub of the house that its stand-in belongs to, and only that house's homeowner can open a visit.
2. **Translating an address out and back restores the original,** as long as the hub's list and the
   conversations stay the same in between.
3. **A device that takes over an old address never inherits the earlier device's conversations.**

It's also proved that a forged or replayed request changes nothing, and that a packet which meets the rules
is passed on, with the few exceptions that are listed below, such as a receiver that's offline.

The proofs are about what the relay decides. Reading the configuration, using the socket and the clock,
checksums, quotas, the reasons for refusals and keeping stand-ins across a restart are only tested. A hub is
trusted to tell the truth about its own house. The rest of this page has the details.

### Proved
These rules cover what the relay decides for each datagram. It's only tested that each one is handed over
from the socket as it arrived, that the relay doesn't crash on it, and that what it decides to send is
really sent. src/relay_rules.stet and src/exchange_rules.stet have most of the exact wording.

**Who is speaking**
- A frame is accepted only if it's signed with a key that comes from its sender's own, and follows their
  last accepted one. A forged, replayed or overtaken frame changes no house, and gets no answer.
- Apart from a welcome for a signed hello, all that the relay sends is a packet that the rules below
  allow, an answer to the party that asked, or a save's result to that home's hub. Each is signed for
  its receiver, and goes to where their latest frame came from, unless someone else has since been heard
  there.

**Packets**
- A technician's packet goes only to the hub of the house that its stand-in belongs to, at the address
  that's listed for that device, and only while that technician's visit there is open. No stand-in
  belongs to two devices.
- A reply is passed on only during the visit, only to the technician whose conversation it's in, and
  only if the hub names that conversation's device and the packet is from its listed address.
- A TCP segment reaches a technician only in a connection that they started during this visit, with an
  opening segment from that port of theirs to that port of that device. It never has SYN without ACK.
- A device reaches a technician's port by UDP only if, during this visit, they wrote to that device from
  that port or named it in a message to that device.
- A technician's packet is never passed on if it uses more than eight of their ports.
- A house can't ping a technician: only echo requests go in, and only echo replies come out.
- A packet that meets all of these rules, and is from 100.64.0.1 or to the hub's address, *is* passed on,
  unless:
  - its sender is too fast or in a stale session, or its receiver is offline
  - a declared field is cut off or can't be translated
  - it's a TCP segment that has no connection and isn't an opening one.

**Visits, lists and conversations**
- The relay starts with no visits, lists or conversations.
- Only a house's homeowner opens or ends a visit. They can open one for a known technician if fewer than
  eight are open, unless they're too fast or their session is stale.
- A homeowner can end a visit however long they've been silent, though they have to dial in again if a
  later session of theirs has begun. When they're told that it has ended, it has, and so have its
  conversations.
- Once an "end" is answered *done*, no request that the homeowner sent before it opens a visit, whichever
  session it's in, as when two phones share the key.
- Only a fresh session opens a visit or sends a packet into a house, and one that has gone stale is never
  fresh again. A homeowner's or a technician's session is fresh for two minutes after it's offered, and after
  each frame of it that comes in time, unless a later session begins or another of that homeowner's ends a
  visit. Nothing else, such as another hello, makes that longer or shorter.
- A house holds the latest list that has arrived in order from its own hub, or none if that was
  malformed, too fast or bad, or the hub has since begun another session. Nothing else changes it.
- No request changes a conversation's device or technician, and only a packet from that technician to
  that device starts one. So a device that takes over an address inherits none.
- A conversation ends only with its visit, or when a packet from its own technician takes its room. A
  packet never drops a conversation that it uses.
- Traffic of one kind never starts, enters, changes or ends a conversation of another kind.
- A technician's live connection is never dropped to make room while they have one in that house that
  isn't live. Only a connection's own segments can make it live or closed.
- A packet that's refused starts, ends or changes no conversation, whichever ports it names: not whether
  it's live, nor when it was last used.
- While the relay runs, it never changes or takes back a stand-in, whether in use or on disk. That it uses
  the same ones after a restart is only tested.

**Translation**
- Translating out and back restores the original, whether it's an address, an address and port, or a whole
  packet with its declared fields. That's between one technician and one device, in either direction,
  while the hub's list and their conversations stay the same.
  - A UDP message has to come back through the same port of the device, since that port selects its
    declared fields. One that matches an `"any"` entry may come back through any.
  - A device's packet that uses more than eight of the technician's ports can't be sent back whole.
- A port of the technician's or the hub's is translated only by a conversation between the packet's own
  technician and device. So a device's message that names any other hub port is refused.
- A packet's two ends, including a ping's identifier, and each declared field of a UDP message are
  translated. No other byte of it changes, apart from the two checksums.
- The technician's end and every listed device that has a stand-in can be translated.
- No declared field shows a technician a private address (RFC 1918), and none that they write in one is
  passed on. An address that's neither private nor in 100.64.0.0/10 passes unchanged.

**Privacy**
- Only a visitor is shown a house's devices, and they're shown just the listed ones that have a
  stand-in. Only its homeowner is shown its visitors.
- What the relay decides about a technician's request, even a refusal's reason, doesn't depend on any
  house that they aren't visiting, on whether it exists, or on whether its hub is online. The proof leaves
  out timing, and the checks that come first, for a request that's too fast, unreadable or in a stale
  session. A visited home's stand-ins do show how many homes were added before it.

### Checked as it runs
The relay checks that no two homes have the same block of stand-ins, and that a block that comes
back from the disk only adds to the one in use.

### Only tested
- Reading the configuration, and starting with its homes, technicians and declared fields.
- The KNX example above, with messages that the tests write, and not with a real tool or gateway.
- The bytes around a packet: a frame's header, a request, a notice and a welcome. The proofs call the same
  readers and writers as the code, and derive a session's key in the same way. A client that's written
  from PROTOCOL.md checks those.
- Checksums, a TCP header's length, and that a sound packet isn't refused as damaged.
- That a frame from before a restart is dropped, which needs each run's id to be random.
- That a welcome names the session that has just been offered, and that old welcomes are forgotten. The
  proofs take each datagram's time as given, so reading the clock is only tested too.
- That each request is answered, with the right reason for a refusal, and the numbers of the relay's
  own frames. src/model.tests compares every datagram with a plain model.
- The quotas, that room is made only at 1,024 conversations and by the least recently used, and which
  segments make a connection live or closed, or start it afresh.
- That a technician's packet renews each conversation that it uses.
- That each technician keeps to their own range of a hub's ports. That's what stops a late reply from
  reaching a later visitor.
- That a newly listed device gets a stand-in, which is on disk before it's used, and survives crashes and
  disk faults.
- That the relay starts with no data only on a first run, whichever of its files are lost or emptied.

### Taken on trust
The proofs assume that a hub tells the truth about its own house, that nobody can forge HMAC-SHA-256,
and that Stet's store works as it says. A datagram's source address isn't signed, so someone on the
path who gets a copy of a frame in first has that party's traffic sent to them, until its next frame.
