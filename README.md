# Every House, Same Addresses

A UDP tunnel relay that lets an installer reach devices in many homes with identical private
addresses. Each home's hub dials in and lists its devices, and each device gets a lasting stand-in
address in 100.64.0.0/10. While a homeowner keeps a visit open, that technician can send wrapped
IPv4 UDP packets to the stand-ins. The relay rewrites their headers and declared address fields,
follows devices by serial number, and brings each reply back to whoever asked.

[PROTOCOL.md](PROTOCOL.md) says what hubs, homeowners and technicians send, and
[examples/tunnel.py](examples/tunnel.py) is a small client for all three. Traffic is signed, but
**it isn't encrypted**.

## Trying it

    stet build
    python3 examples/demo.py tmp/main

After the relay's own log lines, that prints:

    maple's lamp says that it's 192.168.1.20, and Ann hears 100.64.4.1
    oak's lamp says that it's 192.168.1.20, and Ann hears 100.64.8.1
    oak's lamp moves, and a lock takes its address
    oak's lamp says that it's 192.168.1.77, and Ann hears 100.64.8.1
    oak's owner ends the visit, and Ann's next packet is refused: no_visit

## Running it

    key() { python3 -c 'import secrets; print(secrets.token_hex(32))'; }
    umask 077
    cat > relay.json <<END
    {
      "homes": {"oak": {"hub_key": "$(key)", "homeowner_key": "$(key)"}},
      "technicians": {"ann": "$(key)"},
      "messages": [{"port": 3671, "starts_with": "06100205", "endpoints": [8, 16]}]
    }
    END
    tmp/main --listen 127.0.0.1:7400 --config relay.json --data data

Give each party its own key. To add or remove a party, or to change a key, edit the file and restart.
The data folder holds the stand-ins, so back it up.

Each of the `messages` declares the address fields in messages that go to or come from `port` on a
device, and begin with the hex bytes in `starts_with`. `addresses` are the offsets of 4-byte addresses,
and `endpoints` are the offsets of addresses that a 2-byte port follows. The one above is KNXnet/IP's
connect request. Fields can't overlap each other or `starts_with`, and no message may match two entries.

## What's proved
- A technician's packet is routed only to the house that its stand-in belongs to, at the address that's
  listed for that device, and only while that technician's visit there is open. No stand-in belongs to
  two devices.
- A reply is routed only during the visit, only to the technician whose conversation it's in, and only
  if the hub names that conversation's device and the packet is from its listed address.
- No request opens a visit, except that house's homeowner's for that technician. Ending one ends its
  conversations.
- No request changes a conversation's device or technician, and only a packet from that technician to
  that device starts one. So a device that takes over an address inherits none.
- An address, or an address and port, that's translated either way and back is the original, as long as
  the hub's list is the same. Every listed device that has a stand-in is translated.
- A saved stand-in is never changed or taken back.
- A party's frame is accepted only if it comes after the last one that was, so a replayed or overtaken
  one is dropped.

**Checked as it runs:** that no two homes have the same block of stand-ins, and that the stand-ins in
use are only ever added to.

**Only tested:** signatures, and so who a datagram is from; that a routed packet is then sent to that
party's socket; reading and writing the bytes; finding and rewriting the declared fields in a message;
that allowed packets do get through, which is compared with a plain model; how soon a hub's port is
used again; the quotas; and that stand-ins survive crashes and disk faults.

**Taken on trust:** that a hub tells the truth about its own house.
