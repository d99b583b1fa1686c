# Notes

## Open questions
None. README.md has the known limits, which the owner has accepted.

## Rules that must always hold
1. A packet never reaches the wrong house.
2. No packet enters or leaves my house without an open visit, and only I can open one.
3. Translating an address out and back always restores the original.
4. When a different device takes over an old address, it never inherits the earlier device's
   conversations.
5. A reply goes only to the technician who asked (but see README.md's limit on a hub's ports).
6. A device keeps its stand-in address for good, and no other device is ever given it.
7. Nobody can speak for me without my key, even by sending again what I once sent.
8. Only my own hub says where my devices are, and once its new list arrives in order the old one is never
   used. A list that's lost or overtaken has to be repeated.
9. A technician without a visit learns nothing of my house.
10. A packet that these rules allow gets through, with only its addresses, ports, ping identifier and
    checksums changed, unless PROTOCOL.md gives a reason to refuse it.
11. A session that has once gone stale never opens a visit, or sends a packet into my house. PROTOCOL.md
    says when a homeowner's or a technician's does.
12. I can always end a visit, however long I've been silent.
13. A UDP message that matches an "any" entry, translated out and back, is the original, whichever port
    it comes back from.
14. Nothing from a house reaches my machine by TCP, except in a connection that I started to that port of
    that device during this visit.
15. Traffic of one kind (UDP, TCP or ping) never enters or ends a conversation of another kind.
16. My live connection is never dropped to make room while I have one in that house that isn't live.
17. A refused packet starts, ends, renews or changes no conversation, whichever ports it names, even if
    it's only refused because its receiver is offline.
18. A device reaches a port of mine by UDP only if, during this visit, I wrote to that device from that
    port or named it in a message to that device.
19. Once my "end a visit" is answered *done*, no request that I sent before it opens a visit, whichever
    session it's in.
20. No declared field ever shows a technician a private address.

## Other rules
- A visit is for one technician at one house, and covers all of its devices.
- A home's block is a /22, given in the order that homes first appear in the configuration. Its devices
  take addresses in the order that they're first listed.
- Nothing is ever freed, so there's room for 4,095 homes and 1,022 serial numbers in each, over the life
  of the data folder. With more homes, the relay doesn't start.
- A home is its name. One that's removed and added again gets its old stand-ins, and a renamed one
  starts afresh.
- A serial number is compared exactly, and only within its home.
- A conversation lasts until its visit ends, even while its device is off the list or either side dials
  in again. But a technician's 1,025th of one kind in a house replaces the one of that kind that they
  wrote to least recently. For TCP that's one that isn't live, unless all are.
- A technician's UDP packet is a write to the conversation of each port of theirs that it's from or that a
  declared endpoint names, even port 0. None of those makes room for another of them. New ones take their
  hub ports in order: the sender's first, and then as the `endpoints` are listed.
- A technician's packet that uses more than eight of their ports gets `untranslatable`, if no other reason
  applies. That limit is for a technician's packet alone, so a device's may name more.
- A device may name only the hub ports of its own UDP conversations with the packet's technician. Any
  other gets `untranslatable`.
- A device's packet starts and renews no conversation, whichever hub ports it names.
- A connection has no time limit, so one that's abandoned with no reset or FINs stays live.
- Each technician has a range of 2,048 of a hub's ports, and keeps it between visits. Each kind of
  conversation uses its ports in turn, from a random start. There are eight ranges, so a ninth technician
  takes over that of the one who left longest ago.
- An echo reply in a *send*, or an echo request in a *reply*, gets `bad_packet` as a damaged packet does,
  whether or not there's a visit.
- A homeowner's *send* gets `wrong_role` even in a stale session, as a technician's "open a visit" does.
- If a device moves between a translation out and the one back, its stand-in comes back as its new address.
- A silent hub's list isn't shown or used, but it's in effect again if the hub carries on in the same session.
- A hub can't list itself as a device at the address that it gives as its own.
- A packet's time to live isn't counted down.
- The relay exits with 2 for a bad option or configuration or missing data, 3 if its data is in use, 4 if
  that's damaged, and 1 for any other failure.
- A folder has the relay's data if its state.0 or state.1 has anything in it, whatever else is there. If
  state.0 is then missing, the data is damaged.
- A first run creates the data before it listens. So if it fails after that, as when its port is taken,
  the next try has to leave out `--first-run`.
