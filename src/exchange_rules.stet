// Terms that carry the relay's rules out to the bytes that arrive and leave. Nothing here runs.
part of exchange

spec fn request_in(frame: Frame) -> Request? {
  messages.parse_request(frame.message) catch _ { none }
}

// The datagram holds this notice, and goes to this party's socket under this party's key.
spec fn Exchange.carries(self, out: Datagram, to: Party, notice: Notice, answers: u64) -> Bool {
  messages.encode_notice(notice, answers) returns _
    and @sessions.is_sealed_for(to, messages.encode_notice(notice, answers), out)
}

spec fn Exchange.is_answer(self, frame: Frame, out: Datagram) -> Bool {
  any notice: Notice {
    @carries(out, frame.from, notice, frame.position.frame)
      and @relay.may_answer(frame.from, request_in(frame), notice)
  }
}

spec fn is_forward(
  before: Exchange,
  after: Exchange,
  frame: Frame,
  to: Party,
  out: Datagram,
) -> Bool {
  request = request_in(frame) else return false
  any notice: Notice {
    after.carries(out, to, notice, 0)
      and relay.may_forward(before.relay, after.relay, frame.from, request, to, notice)
  }
}

// Only a party's own frame moves its socket or its position. That frame is then no longer new.
spec fn follows_senders(
  before: Sessions,
  after: Sessions,
  genuine: Frame?,
  sender: net.Peer,
) -> Bool {
  every party: Party {
    if genuine is some(frame) and frame.from == party {
      after.socket_of(party) == sender and after.position_of(party) == frame.position
    } else {
      after.socket_of(party) == before.socket_of(party)
        and after.position_of(party) == before.position_of(party)
    }
  }
}

// A hub's first frame in a session, or one that starts as a list does, whatever follows.
spec fn drops_list(frame: Frame) -> Bool {
  frame.from is :hub(_) and (frame.starts_session or frame.message.first() == 5)
}

// **Lists.** After such a frame, its house holds the list that's in it or none at all. No other
// frame changes that house's list.
spec fn keeps_lists(before: Relay, after: Relay, frame: Frame) -> Bool {
  every home: Name {
    if frame.from == :hub(home) and drops_list(frame) {
      after.listing_of(home) is none
        or (request_in(frame) is some(:list_devices(hub, devices))
          and after.has_taken_list(home, hub, devices))
    } else {
      after.listing_of(home) == before.listing_of(home)
    }
  }
}

spec fn keeps_houses(before: Relay, after: Relay, frame: Frame) -> Bool {
  relay.changes_only_what_it_may(before, after, frame.from, request_in(frame))
    and keeps_lists(before, after, frame)
}

spec fn is_allowed(before: Relay, after: Relay, frame: Frame, outcome: Outcome) -> Bool {
  match outcome {
    :answer(notice) => after.may_answer(frame.from, request_in(frame), notice)
    :forward(to, notice) => request_in(frame) is some(request)
      and relay.may_forward(before, after, frame.from, request, to, notice)
    :save(home, _) => frame.from == :hub(home)
  }
}

// These are the only requests to end a visit that may be answered "done".
spec fn ends_visit(state: Relay, frame: Frame) -> Bool {
  frame.from is :homeowner(_)
    and messages.is_end_of_visit(frame.message)
    and messages.parse_request(frame.message) returns request
    and request is :end_visit(technician)
    and state.knows(technician)
}

spec fn obeys_end(before: Relay, after: Relay, frame: Frame) -> Bool {
  if frame.from is :homeowner(home)
      and messages.parse_request(frame.message) returns request
      and request is :end_visit(technician)
      and before.knows(technician) {
    after.has_left(technician, home)
  }
}

spec fn opens_only_in_time(
  before: Exchange,
  after: Exchange,
  genuine: Frame?,
  now: MonotonicTime,
) -> Bool {
  every home: Name, technician: Name {
    if after.relay.is_visiting(technician, home)
        and not before.relay.is_visiting(technician, home) {
      genuine is some(frame)
        and before.sessions.is_fresh(:homeowner(home), frame.position.session, now)
    }
  }
}

spec fn stays_stale(before: Sessions, after: Sessions, now: MonotonicTime) -> Bool {
  every party: Party, session: u64, later: MonotonicTime {
    if party is not :hub(_) and before.was_offered(party, session) {
      after.was_offered(party, session)
        and if later >= now and not before.is_fresh(party, session, now) {
          not after.is_fresh(party, session, later)
        }
    }
  }
}

// A visit is opened unless its session is stale, and a hub's list is taken.
spec fn takes_effect(before: Relay, after: Relay, frame: Frame) -> Bool {
  match (frame.from, request_in(frame)) {
    (:homeowner(home), some(:open_visit(technician))) => if before.knows(technician)
        and before.has_room(home)
        and not frame.is_stale {
      after.is_visiting(technician, home)
    }
    (:hub(home), some(:list_devices(hub, devices))) => after.has_taken_list(home, hub, devices)
    else => true
  }
}

// The frame holds a packet that has to reach this party.
spec fn is_owed_to(to: Party, before: Relay, frame: Frame) -> Bool {
  not drops_list(frame)
    and not frame.is_stale
    and request_in(frame) is some(request)
    and before.must_forward(frame.from, request, to)
}

spec fn is_served(
  before: Exchange,
  after: Exchange,
  frame: Frame,
  outcome: Outcome,
  now: MonotonicTime,
) -> Bool {
  takes_effect(before.relay, after.relay, frame) and every to: Party {
    if is_owed_to(to, before.relay, frame) and after.sessions.is_online(to, now) {
      outcome is :forward(chosen, _) and chosen == to
    }
  }
}
