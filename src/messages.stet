// What parties ask of the relay, what it tells them, and how both are written (PROTOCOL.md).
import cursor { Cursor }
import ./addresses { Address }
import ./listing { Device }
import ./packet { Packet }
import ./parties { Name }
import ./refusal { Refusal }
import ./stand_ins { Serial }
import ./wire { Malformed }

pub type Request =
  | ping
  | open_visit(technician: Name)
  | end_visit(technician: Name)
  | show_visitors
  | list_devices(hub: Address, devices: List<Device>)
  | show_devices(home: Name)
  | send(Packet)
  | reply(from: Serial, packet: Packet)

pub data ShownDevice { stand_in: Address, device: Device }

pub type Notice =
  | done
  | refused(Refusal)
  | visitors(List<Name>)
  | devices(List<ShownDevice>)
  | to_device(serial: Serial, packet: Packet)
  | to_technician(Packet)

const end_visit_code: u8 = 3
const list_devices_code: u8 = 5

// Returns whether these bytes were meant as a list of devices, even if the rest can't be read.
pub fn is_list(bytes: [u8]) -> Bool { bytes.first() == list_devices_code }

pub fn is_end_of_visit(bytes: [u8]) -> Bool { bytes.first() == end_visit_code }

pub fn parse_request(bytes: [u8]) -> Request fails Refusal {
  claim if succeeds and result is :end_visit(_) { is_end_of_visit(bytes) }

  // Only a technician pings, and only a device answers.
  claim if succeeds and result is :send(sent) { sent.transport is not :echo_reply(_) }
  claim if succeeds and result is :reply(_, sent) { sent.transport is not :echo_request(_) }

  var input = cursor.new(bytes)
  request = read_request(edit input) catch e {
    fail if e is Refusal(reason) { reason } else { :malformed }
  }

  if not input.is_at_end() { fail :malformed }
  if request is :send(sent) and sent.transport is :echo_reply(_) { fail :bad_packet }
  if request is :reply(_, sent) and sent.transport is :echo_request(_) { fail :bad_packet }
  request
}

fn read_request(edit input: Cursor) -> Request fails Refusal | Malformed | cursor.Error {
  match input.u8() {
    1 => :ping
    2 => :open_visit(wire.read_name(edit input))
    messages.end_visit_code => :end_visit(wire.read_name(edit input))
    4 => :show_visitors
    messages.list_devices_code => :list_devices(input.be32(), read_devices(edit input))
    6 => :show_devices(wire.read_name(edit input))
    7 => :send(read_packet(edit input))
    8 => :reply(wire.read_serial(edit input), read_packet(edit input))
    else => fail Malformed {}
  }
}

fn read_devices(edit input: Cursor) -> List<Device> fails Malformed | cursor.Error {
  var devices = List<Device>()
  while not input.is_at_end() {
    address = input.be32()
    devices.push(Device { address, serial: wire.read_serial(edit input) })
  }

  devices
}

fn read_packet(edit input: Cursor) -> Packet fails Refusal | cursor.Error {
  packet.parse(input.bytes(input.remaining()))
}

// `answers` is the number of the frame that asked for this notice, or else 0.
pub fn encode_notice(notice: Notice, answers: u64) -> List<u8> {
  var out = List<u8>()
  out.put_be64(answers)
  match notice {
    :done => out.push(1)
    :refused(reason) => {
      out.push(2)
      wire.put_text(edit out, reason.name)
    }
    :visitors(names) => {
      out.push(3)
      for name in names { wire.put_text(edit out, name) }
    }
    :devices(devices) => {
      out.push(4)
      for shown in devices {
        out.put_be32(shown.stand_in)
        out.put_be32(shown.device.address)
        wire.put_text(edit out, shown.device.serial)
      }
    }
    :to_device(serial, wrapped) => {
      out.push(5)
      wire.put_text(edit out, serial)
      out.append(wrapped.encode())
    }
    :to_technician(wrapped) => {
      out.push(6)
      out.append(wrapped.encode())
    }
  }

  out
}
