# Notes

## Rules that must always hold
1. A packet never reaches the wrong house.
2. No packet enters or leaves my house without an open visit, and only I can open one.
3. Translating an address out and back always restores the original. For a UDP message that matches an
   "any" entry, that holds whichever port it comes back from.
4. When a different device takes over an old address, it never inherits the earlier device's
   conversations.
5. A reply goes only to the technician who asked (but see README.md's limit on a hub's ports).
6. A device keeps its stand-in address for good, and no other device is ever given it.
7. Nobody can speak for me without my key, even by sending again what I once sent.
8. Only my own hub says where my devices are, and once its new list arrives in order the old one is never
   used. A list that's lost or overtaken has to be repeated.
9. A technician without a visit learns nothing of my house.
10. A packet that these rules allow gets through, unless PROTOCOL.md gives a reason to refuse it. Only its
    addresses, ports, ping identifier and checksums change, so its time to live isn't counted down.
11. A session that has once gone stale never opens a visit, or sends a packet into my house. PROTOCOL.md
    says when a homeowner's or a technician's does.
12. I can always end a visit, however long I've been silent. Once that's answered *done*, no request that
    I sent before it opens a visit, whichever session it's in.
13. A device reaches a port of mine only if I invited it during this visit. For UDP, I wrote to that device
    from that port, or named the port in a message to it. For TCP, I started that connection, to that port
    of that device.
14. Traffic of one kind (UDP, TCP or ping) never enters or ends a conversation of another kind.
15. My live connection is never dropped to make room while I have one in that house that isn't live.
16. A refused packet starts, ends, renews or changes no conversation, whichever ports it names, even if
    it's only refused because its receiver is offline.
17. No declared field ever shows a technician a private address.

## Other rules
These are the ones that SPEC.md, README.md and PROTOCOL.md don't give.

**Stand-ins**
- A home's block is a /22, given in the order that homes first appear in the configuration. Its devices
  take addresses in the order that they're first listed.
- Nothing is ever freed, so there's room for 4,095 homes and 1,022 serial numbers in each, over the life
  of the data folder. With more homes, the relay doesn't start.
- A home is its name. One that's removed and added again gets its old stand-ins, and a renamed one
  starts afresh.
- A serial number is compared exactly, and only within its home.
- If a device moves between a translation out and the one back, its stand-in comes back as its new address.

**Conversations**
- A conversation has no time limit, and lasts even while its device is off the list.
- Each technician has a range of 2,048 of a hub's ports, and keeps it between visits. Each kind of
  conversation uses its ports in turn, from a random start. There are eight ranges, so a ninth technician
  takes over that of the one who left longest ago.
- A packet's new conversations take their hub ports in order: that of the port that it's from first, and
  then as the `endpoints` are listed. An endpoint that names port 0 gets one too.

**Refusals**
- An echo reply in a *send*, or an echo request in a *reply*, gets `bad_packet` whether or not there's a visit.
- A homeowner's *send* gets `wrong_role` even in a stale session, as a technician's "open a visit" does.
- A silent hub's list isn't shown or used, but it's in effect again if the hub carries on in the same session.

**Starting**
- The relay exits with 2 for a bad option or configuration, 3 if its data is in use, 4 if that's damaged,
  and 1 for any failure that README.md gives no code for.
- A folder has the relay's data if its state.0 or state.1 has anything in it, whatever else is there. If
  state.0 is then missing, the data is damaged.
- A first run creates the data before it listens. So if it fails after that, as when its port is taken,
  the next try has to leave out `--first-run`.
