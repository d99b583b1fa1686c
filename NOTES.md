# Notes

## Open questions
- **Should the tunnel be encrypted?** SPEC.md doesn't say. Every datagram is signed, so it can't be
  forged, changed or replayed, but anyone on its path can read it.
- **Is UDP over IPv4 enough?** It's all that a wrapped packet may be. TCP, ping, fragments and IP
  options are refused.
- **Should a visit outlast a restart of the relay, or end by itself?** It does neither. Visits are
  kept in memory, so that ending one never depends on the disk. A forgotten visit stays open.
- **Who declares the address fields?** The installer does, in the relay's configuration.

## Rules that must always hold
1. A packet never reaches the wrong house.
2. No packet enters or leaves my house without an open visit, and only I can open one.
3. Translating an address out and back always restores the original.
4. When a different device takes over an old address, it never inherits the earlier device's
   conversations.
5. A reply goes only to the technician who asked.
6. A device keeps its stand-in address for good, and no other device is ever given it.
7. Nobody can speak for me without my key, even by sending again what I once sent.
