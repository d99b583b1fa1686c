# Reviews
The ticket "Five faults: late requests, missing data and private addresses" settled the first two reviews.
What it didn't fix is in README.md's known limits, or in NOTES.md's rules.

## 2027-01-08, after "Let a message name a second port"
All of this was seen in the built relay, over loopback.

### Bug: an earlier "open" can reopen a visit after its end was answered
It needs two sessions of one homeowner, as with two phones that share the home's key, and a delay of
under two minutes.

**Input.** Oak's hub lists a gateway, and Ann is dialed in with no visit.
1. Oak's homeowner dials in (session 1) and pings.
2. They dial in from a second socket (session 2), and send "open a visit" for Ann as its first frame. That
   datagram is held up on the way, so it gets no answer.
3. A second later, in session 1, they send "end a visit" for Ann. It's answered *done*, and "show visitors"
   shows nobody.
4. The datagram from step 2 arrives.

**Right answer.** Ann still gets `no_visit`. README.md says that a homeowner who gets no answer "can make
sure by ending the visit: once that's answered, no earlier request can open it".

**What it did.** The visit opened. Ann was shown the gateway, and her packet reached the hub. Session 1 was
told nothing, and another "end a visit" in it got no answer.

### Gaps for the owner to decide
These are documented or follow from documented rules, but could hurt a user. The first three aren't among
README.md's known limits.
- **A busy house can't get its list back.** A hub relayed 600 replies a second of 60,000 bytes, which is
  over its quota, to a port with no conversation. Once its allowance was spent, all four lists that it
  sent, a second apart, got `too_fast`, and its visitor got `hub_offline`. So one device can cut off the rest.
- **Abandoned connections crowd out new ones.** With 1,024 answered connections that were never closed,
  Ann opened six at once, as a browser does. Five of the device's answers got `no_conversation`.
- **An older backup gives a stand-in to another device.** A lock got 100.64.4.3 after the backup was taken.
  After restoring it, with `DATA_THERE=1`, a heater got that address. Likewise, with the last 40 bytes of
  records cut off after `kill -9`, the relay logged that it had removed a torn line, and gave the newest
  stand-in out again.
- **README.md's KNX example declares only the request.** The gateway's connect response (`06100206`)
  reached Ann still naming 192.168.1.20:3671. A tool that believes it would write to that address on
  whatever network she's on.
- **A ninth technician can get the first one's traffic.** Their 2,048th conversation took Ann's old hub
  port, and received what the device still sent there.
- **Someone on the path can divert and read traffic.** A copy of Ann's ping, sent first from another
  socket, brought that socket her next reply in the clear.
- **An overtaken list leaves the old one in use.** Ann's packet went to the hub for the gateway's old
  address, which a lock had taken. Only the hub's own check of the serial stops it there.
- **NOTES.md's two open questions** are as it says. A device that names the hub port of Ann's conversation
  with another device gets `untranslatable`, though the ticket would translate it. And a device's packet
  that uses nine of her ports reaches her, but she can't send it back.

### Tried, with nothing found
- 60,000 random steps against a fresh model: two houses with the same addresses, three technicians,
  devices and hubs that move or swap addresses, serials that are nearly alike, visits that end and reopen,
  and messages that name up to eight ports or are cut short.
- 5,000 UDP conversations in bursts, checking which make room as the range of ports wraps.
- 60,000 signed requests with bytes changed or cut off, and empty and oversized datagrams over IPv6.
- Sessions on the real clock: an "open" after 117 and 122 seconds, and a silent hub and technician.
- 21 odd configurations, such as misspelled or repeated names, and one key written two ways.
- Each data file removed, emptied, cut short or with a bit flipped, after a kill and after a clean stop.
  Only the torn line above lost a stand-in. A failing disk gave `not_saved`, and the relay recovered.
- 4,095 homes with 1,022 serials of 64 characters each, listed by three hubs at a time. That took 63 s and
  about 950 MB. After a kill, with the homes reordered, it restarted in 12 s, and the last home's stand-ins
  were the same.

## 2027-01-08, a second look
**No new bug.** The code hasn't changed, so the one above is still open. This review looked at TCP and
ping, load, restarts while busy, and data that's replaced while in use, all in the built relay over loopback.

### Gaps for the owner to decide
These aren't in the list above. All but the last follow from documented rules.
- **A technician can point a device outside the tunnel.** Ann's connect request that named
  203.0.113.9:5001 for its data reached the hub unchanged, as did one that named an unlisted 192.168.1.1.
  A gateway that believes it would send there directly, where ending the visit can't stop it.
- **A declared field can still show a private address.** A lamp's message that named the lock reached Ann
  as 100.64.4.2. Once the lock was off the list, it reached her as 192.168.1.21, which her tool would look
  for on whatever network she's on.
- **Traffic within the quotas can crowd out another house's "end a visit".** Two technicians each scanned
  a house at 19,000 SYNs a second. In two runs, a third house's homeowner got no answer to 7 and 14 of
  their 100 "end" requests. With one technician sending 10,000 messages a second that each named eight new
  ports, 61 got none. A single scan, or two uploads of 9,000 segments a second each, lost none.
- **A UDP scan cuts off a named data port that's in use.** After her connect request, Ann kept writing from
  port 5000, and the gateway kept writing to her port 5001. Once she had also written from 1,023 other
  ports, its data got `no_conversation`. Her control port still worked, and she was told nothing.
- **A repeated reset leaves a working connection unprotected.** A device reset Ann's connection, and she
  opened it again from the same port. A repeat of the old reset passed, and then the handshake finished.
  That counts as closed, so a scan of 1,024 ports dropped it, and her next segment got `no_conversation`.
- **A packet from one visit can arrive in the next.** Ann's `unlock` was held up on the way, her visit was
  ended, and she sent nothing more. A new visit opened 130 seconds later, and the packet then reached the hub.
- **A home can use up its stand-ins for good.** After 1,022 serials, which two lists can hold, a new device
  got `no_stand_ins_left` in a list of two, even after a restart. Nothing was logged for the installer.
- **A mistyped `--data` can move a stand-in to another house,** unless `DATA_THERE=1` is set. Elm had been
  added above oak in the configuration. With Ann visiting both, her packet for oak's lamp at 100.64.4.1
  went to elm's lock.
- **For a moment, the store doesn't notice that its folder was replaced.** Just after the folder was swapped
  for an exact copy, a list was answered *done*, and a lock got 100.64.4.2. After a restart a heater got
  that address, with no warning. A list 65 seconds after a swap, or 2 seconds after a link to the folder
  was changed, rightly got `not_saved`.

### Tried, with nothing found
- 300,000 random TCP and ping steps against a fresh model, comparing each packet byte for byte: two houses
  and two technicians, any flags, up to 40 bytes of options, ports 0 and 65535, moving devices and hubs, and
  visits that end. Room was made about 17,800 times, 2,319 of them with all 1,024 connections live.
- 40 kills and stops while 40 hubs listed new devices at once, with the homes reordered each time. None of
  the 13,848 stand-ins that technicians were shown changed, or was given twice.
- 40 plain copies of the data folder, taken during that work. Each started, with every stand-in that had
  been shown before it was taken.
- Each journal file removed or emptied after the store had rewritten its log. The relay kept the stand-ins
  that were checked, or refused to start.
- The data folder removed while in use, and a second relay on the same port or the same data, also through
  a link or with `STET_TAKE_OVER`. A start that's refused for having 4,096 homes uses up no block.

Not tried: a real TCP stack or KNX tool, a slow disk, and any network but loopback.
