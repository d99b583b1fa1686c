# Reviews

## 2027-01-08, after "Let a message name a second port"
All of this was seen in the built relay, over loopback.

### Bug: an earlier "open" can reopen a visit after its end was answered
It needs two sessions of one homeowner, as with two phones that share the home's key, and a delay of
under two minutes.

**Input.** Oak's hub lists a gateway, and Ann is dialed in with no visit.
1. Oak's homeowner dials in (session 1) and pings.
2. They dial in from a second socket (session 2), and send "open a visit" for Ann as its first frame. That
   datagram is held up on the way, so it gets no answer.
3. A second later, in session 1, they send "end a visit" for Ann. It's answered *done*, and "show visitors"
   shows nobody.
4. The datagram from step 2 arrives.

**Right answer.** Ann still gets `no_visit`. README.md says that a homeowner who gets no answer "can make
sure by ending the visit: once that's answered, no earlier request can open it".

**What it did.** The visit opened. Ann was shown the gateway, and her packet reached the hub. Session 1 was
told nothing, and another "end a visit" in it got no answer.

### Gaps for the owner to decide
These are documented or follow from documented rules, but could hurt a user. The first three aren't among
README.md's known limits.
- **A busy house can't get its list back.** A hub relayed 600 replies a second of 60,000 bytes, which is
  over its quota, to a port with no conversation. Once its allowance was spent, all four lists that it
  sent, a second apart, got `too_fast`, and its visitor got `hub_offline`. So one device can cut off the rest.
- **Abandoned connections crowd out new ones.** With 1,024 answered connections that were never closed,
  Ann opened six at once, as a browser does. Five of the device's answers got `no_conversation`.
- **An older backup gives a stand-in to another device.** A lock got 100.64.4.3 after the backup was taken.
  After restoring it, with `DATA_THERE=1`, a heater got that address. Likewise, with the last 40 bytes of
  records cut off after `kill -9`, the relay logged that it had removed a torn line, and gave the newest
  stand-in out again.
- **README.md's KNX example declares only the request.** The gateway's connect response (`06100206`)
  reached Ann still naming 192.168.1.20:3671. A tool that believes it would write to that address on
  whatever network she's on.
- **A ninth technician can get the first one's traffic.** Their 2,048th conversation took Ann's old hub
  port, and received what the device still sent there.
- **Someone on the path can divert and read traffic.** A copy of Ann's ping, sent first from another
  socket, brought that socket her next reply in the clear.
- **An overtaken list leaves the old one in use.** Ann's packet went to the hub for the gateway's old
  address, which a lock had taken. Only the hub's own check of the serial stops it there.
- **NOTES.md's two open questions** are as it says. A device that names the hub port of Ann's conversation
  with another device gets `untranslatable`, though the ticket would translate it. And a device's packet
  that uses nine of her ports reaches her, but she can't send it back.

### Tried, with nothing found
- 60,000 random steps against a fresh model: two houses with the same addresses, three technicians,
  devices and hubs that move or swap addresses, serials that are nearly alike, visits that end and reopen,
  and messages that name up to eight ports or are cut short.
- 5,000 UDP conversations in bursts, checking which make room as the range of ports wraps.
- 60,000 signed requests with bytes changed or cut off, and empty and oversized datagrams over IPv6.
- Sessions on the real clock: an "open" after 117 and 122 seconds, and a silent hub and technician.
- 21 odd configurations, such as misspelled or repeated names, and one key written two ways.
- Each data file removed, emptied, cut short or with a bit flipped, after a kill and after a clean stop.
  Only the torn line above lost a stand-in. A failing disk gave `not_saved`, and the relay recovered.
- 4,095 homes with 1,022 serials of 64 characters each, listed by three hubs at a time. That took 63 s and
  about 950 MB. After a kill, with the homes reordered, it restarted in 12 s, and the last home's stand-ins
  were the same.
