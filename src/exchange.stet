// Turns each datagram that arrives into at most one that leaves. Nothing here waits.
import net
import tasks
import ./config { Config }
import ./conversations { HubPort }
import ./messages { Notice }
import ./parties { Name, Party }
import ./quotas { Quotas }
import ./refusal { Refusal }
import ./relay { Outcome, Relay }
import ./sessions { Datagram, Frame, Position, Sessions }
import ./stand_ins { Block, Serial }

pub const save_added = tasks.Notify.new()

// A hub's list that has devices with no stand-in yet.
pub data Save { home: Name, serials: List<Serial>, request: Position }

pub type Exchange {
  sessions: Sessions,
  relay: Relay,
  quotas: Quotas = Quotas(),
  saves: List<Save> = [],  // The oldest is first, and no home has more than one.
}

pub fn Exchange.new(
  config: Config,
  blocks: Map<Name, Block>,
  take run_id: List<u8>,
  first_port: HubPort,
) -> Exchange {
  Exchange {
    sessions: Sessions(config.keys, run_id),
    relay: Relay(blocks, config.technicians, config.layouts, first_port),
  }
}

pub fn Exchange.receive(
  edit self,
  datagram: [u8],
  sender: net.Peer,
  now: MonotonicTime,
) -> Datagram? {
  if @sessions.welcome(datagram) is some(bytes) { return Datagram { to: sender, bytes } }
  frame = try @sessions.accept(datagram, sender, now)

  // A hub that dials in again may have been off for a long time. And a new list shows that the
  // earlier one is out of date, so this comes before anything that could refuse it.
  if frame.from is :hub(home) and (frame.starts_session or messages.is_list(frame.message)) {
    @relay.forget_devices(home)
  }

  outcome = @handle(frame, now) catch reason { Outcome.answer(:refused(reason)) }

  match outcome {
    :answer(notice) => @answer(frame.from, frame.position, notice, now)
    :forward(to, notice) => {
      if @sessions.seal(to, messages.encode_notice(notice, 0), now) is some(out) { return out }
      reason: Refusal = if to is :hub(_) { :hub_offline } else { :technician_offline }
      @answer(frame.from, frame.position, :refused(reason), now)
    }
    :save(home, serials) => {
      @add_save(Save { home, serials, request: frame.position })
      none
    }
  }
}

fn Exchange.handle(edit self, frame: Frame, now: MonotonicTime) -> Outcome fails Refusal {
  @quotas.charge_for_request(frame.from, frame.message.size, now)
  request = messages.parse_request(frame.message)
  if request is :list_devices(_, _) | :show_devices(_) { @quotas.charge_for_list(frame.from, now) }
  @relay.handle(frame.from, request, now)
}

// A frame's number only means something in its own session, so an answer isn't sent in a later one.
fn Exchange.answer(
  edit self,
  to: Party,
  request: Position,
  notice: Notice,
  now: MonotonicTime,
) -> Datagram? {
  if not @sessions.is_current(to, request.session) { return none }
  @sessions.seal(to, messages.encode_notice(notice, request.frame), now)
}

// ## Saving stand-ins

// A home's newer list takes its older one's place in line.
fn Exchange.add_save(edit self, take save: Save) {
  match @saves.find_where(waiting => waiting.home == save.home) {
    some(at) => @saves[at] = save
    none => @saves.push(save)
  }

  save_added.wake_all()
}

pub fn Exchange.next_save(edit self) -> Save? {
  if @saves.is_empty() { none } else { @saves.remove(0) }
}

// `saved` is the home's block as it now is on disk, or none if the save failed. A stand-in isn't
// used until it's there, so a crash can't give it to another device.
pub fn Exchange.finish_save(edit self, save: Save, saved: Block?, now: MonotonicTime) -> Datagram? {
  block = saved else return @answer(:hub(save.home), save.request, :refused(:not_saved), now)
  @relay.extend_block(save.home, block)
  notice: Notice = if block.has_all(save.serials) { :done } else { :refused(:no_stand_ins_left) }
  @answer(:hub(save.home), save.request, notice, now)
}
