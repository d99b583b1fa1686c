// Turns each datagram that arrives into at most one that leaves. Nothing here waits.
part exchange_rules

import net
import tasks
import ./config { Config }
import ./conversations { HubPort }
import ./messages { Notice, Request }
import ./parties { Name, Party }
import ./quotas { Quotas }
import ./refusal { Refusal }
import ./relay { Outcome, Relay }
import ./sessions { Datagram, Frame, Position, RunId, Sessions }
import ./stand_ins { Block, Serial }

pub const save_added = tasks.Notify.new()

// A hub's list that has devices with no stand-in yet.
pub data Save { home: Name, serials: List<Serial>, request: Position }

pub type Exchange {
  sessions: Sessions,
  relay: Relay,
  quotas: Quotas = Quotas(),
  saves: List<Save> = [],  // The oldest is first, and no home has more than one.
}
  claim every pub method { relay.keeps_stand_ins(old @relay, @relay) }
  claim every pub method { @sessions.has_keys_of(old @sessions) }
  // Only a datagram changes a visit, a conversation, a list, a party's socket or a session's time.
  claim every pub method except [receive] {
    relay.leaves_visits_and_conversations_alone(old @relay, @relay)
      and relay.leaves_lists_alone(old @relay, @relay)
      and @sessions.has_places_of(old @sessions)
      and @sessions.has_times_of(old @sessions)
  }

pub fn Exchange.new(
  config: Config,
  blocks: Map<Name, Block>,
  take run_id: RunId,
  starting_port: HubPort,
) -> Exchange {
  claim result.relay.is_closed()
  claim every party: Party { result.sessions.key_of(party) == config.keys.get(party) }

  Exchange {
    sessions: Sessions(config.keys, run_id),
    relay: Relay(blocks, config.technicians, config.layouts, starting_port),
  }
}

pub fn Exchange.receive(
  edit self,
  datagram: [u8],
  sender: net.Peer,
  now: MonotonicTime,
) -> Datagram? {
  spec genuine = (old @sessions).genuine_frame(datagram, now)
  spec is_end = genuine is some(got) and ends_visit(old @relay, got)

  // **Forgeries and replays.** They change no house, and only a signed hello gets an answer.
  claim if genuine is none {
    identical(@relay, old @relay)
      and if result is some(out) {
        @sessions.is_genuine_hello(datagram) and out.to == sender and out.bytes.first() == 2
      }
  }

  claim follows_senders(old @sessions, @sessions, genuine, sender)

  // **What leaves** is a packet that may be forwarded, or an answer that its sender may have.
  claim if genuine is some(got) and result is some(out) {
    @is_answer(got, out) or any to: Party { is_forward(old self, self, got, to, out) }
  }

  // **Visits, conversations and lists** change only as the frame's signer may change them.
  claim if genuine is some(got) { keeps_houses(old @relay, @relay, got) }

  // **Late requests.** Only a fresh session opens a visit or sends a packet into a house, and a
  // stale one is never fresh again.
  claim opens_only_in_time(old self, self, genuine, now)
  claim if genuine is some(got)
      and got.from is :technician(_)
      and not (old @sessions).is_fresh(got.from, got.position.session, now) {
    relay.leaves_visits_and_conversations_alone(old @relay, @relay)
      and if result is some(out) { @is_answer(got, out) }
  }

  claim stays_stale(old @sessions, @sessions, now)
  claim sessions.keeps_time(old @sessions, @sessions, genuine, is_end, now)

  // Nothing keeps a homeowner from ending a visit.
  claim if genuine is some(got) { obeys_end(old @relay, @relay, got) }

  // Once they have, nothing that they sent earlier opens one. If it's in the same session it's no
  // longer new, and no other session is fresh.
  claim if is_end and genuine is some(got) {
    every session: u64 {
      session == got.position.session or not @sessions.is_fresh(got.from, session, now)
    }
  }

  // A technician's or a hub's request changes no conversation unless its packet leaves.
  claim if genuine is some(got) and got.from is not :homeowner(_) {
    relay.leaves_visits_and_conversations_alone(old @relay, @relay)
      or (result is some(out) and any to: Party { is_forward(old self, self, got, to, out) })
  }

  // **Service.** Unless it's too fast, a request takes effect, and a fair packet leaves if its
  // receiver is online.
  claim if genuine is some(got) and Quotas.charge never failed {
    takes_effect(old @relay, @relay, got) and every to: Party {
      if is_owed_to(to, old @relay, got) and @sessions.is_online(to, now) {
        result is some(out) and is_forward(old self, self, got, to, out)
      }
    }
  }

  if @sessions.welcome(datagram, now) is some(bytes) { return Datagram { to: sender, bytes } }
  frame = try @sessions.accept(datagram, sender, now)
  outcome = @decide(frame, now)
  @carry_out(frame, outcome, now)
}

fn Exchange.decide(edit self, frame: Frame, now: MonotonicTime) -> Outcome {
  claim @sessions.has_keys_of(old @sessions) and @sessions.has_places_of(old @sessions)
  claim if ends_visit(old @relay, frame) {
    @sessions.has_made_others_stale(old @sessions, frame.from)
  } else {
    identical(@sessions, old @sessions)
  }

  claim relay.keeps_stand_ins(old @relay, @relay)
  claim keeps_houses(old @relay, @relay, frame)
  claim obeys_end(old @relay, @relay, frame)
  claim if frame.is_stale and request_in(frame) is some(:open_visit(_)) {
    relay.leaves_visits_and_conversations_alone(old @relay, @relay)
  }

  claim if frame.is_stale and frame.from is :technician(_) { result is :answer(_) }
  claim is_allowed(old @relay, @relay, frame, result)
  claim if Quotas.charge never failed { is_served(old self, self, frame, result, now) }
  claim if result is :forward(to, _) { @sessions.is_online(to, now) }
  claim if frame.from is not :homeowner(_) {
    relay.leaves_visits_and_conversations_alone(old @relay, @relay) or result is :forward(_, _)
  }

  // A hub that dials in again may have been off for a long time. And a new list shows that the
  // earlier one is out of date, so this comes before anything that could refuse it.
  if frame.from is :hub(home) and (frame.starts_session or messages.is_list(frame.message)) {
    @relay.forget_devices(home)
  }

  @handle(frame, now) catch reason { Outcome.answer(:refused(reason)) }
}

// A request gets the first refusal that applies: those of `read_request`, then `stale_session`, and
// then the relay's.
fn Exchange.handle(edit self, frame: Frame, now: MonotonicTime) -> Outcome fails Refusal {
  request = @read_request(frame, now)
  if frame.is_stale and needs_fresh_session(frame.from, request) { fail :stale_session }
  outcome = @relay.handle(frame.from, request, now, party => @sessions.can_reach(party, now))

  // Another phone's "open" may still be on its way, in a session that would replace this one.
  if request is :end_visit(_) { @sessions.make_others_stale(frame.from) }

  outcome
}

// Charges a frame to its sender's quota, and returns the request that's in it.
fn Exchange.read_request(edit self, frame: Frame, now: MonotonicTime) -> Request fails Refusal {
  // Ending a visit is free, since refusing it would leave the house open.
  if not (frame.from is :homeowner(_) and messages.is_end_of_visit(frame.message)) {
    @quotas.charge_for_request(frame.from, frame.message.size, now)
  }

  request = messages.parse_request(frame.message)
  if request is :list_devices(_, _) | :show_devices(_) { @quotas.charge_for_list(frame.from, now) }

  request
}

// The sender may have given up on a late request. A homeowner would then believe that their house
// is shut, and a technician's packet could arrive in a later visit.
fn needs_fresh_session(from: Party, request: Request) -> Bool {
  (from, request) is (:homeowner(_), :open_visit(_)) | (:technician(_), :send(_))
}

fn Exchange.carry_out(edit self, frame: Frame, outcome: Outcome, now: MonotonicTime) -> Datagram? {
  claim identical(@relay, old @relay)
  claim @sessions.has_keys_of(old @sessions) and @sessions.has_places_of(old @sessions)
  claim @sessions.has_times_of(old @sessions)
  claim match outcome {
    :answer(notice) => if result is some(out) {
      @carries(out, frame.from, notice, frame.position.frame)
    }
    :forward(to, notice) => if @sessions.is_online(to, now) {
      result is some(out) and @carries(out, to, notice, 0)
    } else {
      result is none
    }
    :save(_, _) => result is none
  }

  match outcome {
    :answer(notice) => @answer(frame.from, frame.position, notice, now)
    :forward(to, notice) => @seal(to, notice, 0, now)
    :save(home, serials) => {
      @add_save(Save { home, serials, request: frame.position })
      none
    }
  }
}

// A frame's number only means something in its own session, so an answer isn't sent in a later one.
fn Exchange.answer(
  edit self,
  to: Party,
  request: Position,
  notice: Notice,
  now: MonotonicTime,
) -> Datagram? {
  claim if result is some(out) { @carries(out, to, notice, request.frame) }

  if not @sessions.is_current(to, request.session) { return none }
  @seal(to, notice, request.frame, now)
}

fn Exchange.seal(
  edit self,
  to: Party,
  notice: Notice,
  answers: u64,
  now: MonotonicTime,
) -> Datagram? {
  claim (result is not none) == @sessions.is_online(to, now)
  claim if result is some(out) { @carries(out, to, notice, answers) }

  @sessions.seal(to, messages.encode_notice(notice, answers), now)
}

// ## Saving stand-ins

// A home's newer list takes its older one's place in line.
fn Exchange.add_save(edit self, take save: Save) {
  match @saves.find_where(waiting => waiting.home == save.home) {
    some(at) => @saves[at] = save
    none => @saves.push(save)
  }

  save_added.wake_all()
}

pub fn Exchange.next_save(edit self) -> Save? {
  if @saves.is_empty() { none } else { @saves.remove(0) }
}

// `saved` is the home's block as it now is on disk, or none if the save failed. A stand-in isn't
// used until it's there, so a crash can't give it to another device.
pub fn Exchange.finish_save(edit self, save: Save, saved: Block?, now: MonotonicTime) -> Datagram? {
  // All that leaves is a yes or a no, for that home's own hub.
  claim if result is some(out) {
    any said: Notice {
      said is :done | :refused(_) and @carries(out, :hub(save.home), said, save.request.frame)
    }
  }

  block = saved else return @answer(:hub(save.home), save.request, :refused(:not_saved), now)
  @relay.extend_block(save.home, block)
  notice: Notice = if block.has_all(save.serials) { :done } else { :refused(:no_stand_ins_left) }
  @answer(:hub(save.home), save.request, notice, now)
}
