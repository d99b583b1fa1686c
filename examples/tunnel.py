"""A small client for the relay, written from PROTOCOL.md. It doesn't retry or dial in again.

A payload is bytes for UDP, a Segment for TCP, or an Echo for a ping. It's no TCP stack, so choosing
sequence numbers and repeating lost segments are left to its caller.
"""
import hmac
import os
import socket
import struct
from collections import deque, namedtuple
from socket import inet_aton, inet_ntoa

ROLES = {"hub": 1, "homeowner": 2, "technician": 3}
ICMP, TCP, UDP = 1, 6, 17
FIN, SYN, RST, ACK = 0x01, 0x02, 0x04, 0x10

Segment = namedtuple(
    "Segment", "flags sequence acknowledgment data options window", defaults=[0, b"", b"", 65535]
)

# Its identifier is the port of the end that asks, and the device's port is 0.
Echo = namedtuple("Echo", "sequence data is_reply", defaults=[False])


class Refused(Exception):
    """The relay refused a request. The argument is its reason."""


def _text(value):
    return bytes([len(value)]) + value.encode()


def _split_text(data):
    end = 1 + data[0]
    return data[1:end].decode(), data[end:]


def _tag(key, data):
    return hmac.digest(key, data, "sha256")


def _checksum(data):
    data += b"\0" * (len(data) % 2)
    total = sum(struct.unpack(f"!{len(data) // 2}H", data))
    while total > 0xFFFF:
        total = (total & 0xFFFF) + (total >> 16)
    return 0xFFFF - total


def _covered(addresses, protocol, body):
    """Returns all that the checksum in a packet's body covers."""
    return body if protocol == ICMP else addresses + struct.pack("!HH", protocol, len(body)) + body


def _write_body(from_port, to_port, payload):
    """Returns a protocol, what follows the IP header, and where that has room for its checksum."""
    if isinstance(payload, Segment):
        flags, sequence, acknowledgment, data, options, window = payload
        offset = (5 + len(options) // 4) << 4
        fields = from_port, to_port, sequence, acknowledgment, offset, flags, window
        return TCP, struct.pack("!HHIIBBH4x", *fields) + options + data, 16
    if isinstance(payload, Echo):
        kind, identifier = (0, to_port) if payload.is_reply else (8, from_port)
        return ICMP, struct.pack("!B3xHH", kind, identifier, payload.sequence) + payload.data, 2
    return UDP, struct.pack("!HHH2x", from_port, to_port, 8 + len(payload)) + payload, 6


def _read_body(protocol, body):
    """Returns the two ports and the payload."""
    if protocol == TCP:
        *ports, sequence, acknowledgment, offset, flags, window = struct.unpack("!HHIIBBH", body[:16])
        end = 4 * (offset >> 4)
        return *ports, Segment(flags, sequence, acknowledgment, body[end:], body[20:end], window)
    if protocol == ICMP:
        kind, identifier, sequence = struct.unpack("!B3xHH", body[:8])
        ports = (0, identifier) if kind == 0 else (identifier, 0)
        return *ports, Echo(sequence, body[8:], is_reply=kind == 0)
    return *struct.unpack("!HH", body[:4]), body[8:]


def wrap(source, destination, payload):
    """Builds an IPv4 packet. Each end is an (address, port)."""
    addresses = inet_aton(source[0]) + inet_aton(destination[0])
    protocol, body, at = _write_body(source[1], destination[1], payload)
    body_sum = _checksum(_covered(addresses, protocol, body))
    if protocol == UDP and body_sum == 0:
        body_sum = 0xFFFF
    ip = struct.pack("!BBHHHBB", 0x45, 0, 20 + len(body), 0, 0, 64, protocol)
    ip += struct.pack("!H", _checksum(ip + addresses)) + addresses
    return ip + body[:at] + struct.pack("!H", body_sum) + body[at + 2 :]


def unwrap(packet):
    """Returns a packet's source, destination and payload."""
    protocol, addresses, body = packet[9], packet[12:20], packet[20:]
    if _checksum(packet[:20]) or _checksum(_covered(addresses, protocol, body)):
        raise ValueError("the packet has a bad checksum")
    from_port, to_port, payload = _read_body(protocol, body)
    return (inet_ntoa(addresses[:4]), from_port), (inet_ntoa(addresses[4:]), to_port), payload


def _body(notice, kind):
    """Returns the body of a notice, which has to be of this kind."""
    if notice[0] == 2:
        raise Refused(_split_text(notice[1:])[0])
    if notice[0] != kind:
        raise ValueError(f"expected notice {kind}, but got {notice[0]}")
    return notice[1:]


class Session:
    def __init__(self, relay, role, name, hex_key):
        self._socket = socket.socket(socket.AF_INET, socket.SOCK_DGRAM)
        self._socket.settimeout(20)
        self._socket.connect(relay)

        key, party, nonce = bytes.fromhex(hex_key), bytes([ROLES[role]]) + _text(name), os.urandom(32)
        hello = b"\1" + party + nonce
        self._socket.send(hello + _tag(key, hello))
        welcome = self._socket.recv(65536)
        if not hmac.compare_digest(welcome[25:], _tag(key, welcome[:25] + nonce)):
            raise ValueError("the welcome isn't from the relay")

        self._key = _tag(key, b"\0" + welcome[1:25])
        self._header = b"\3" + party + welcome[17:25]
        self._sent = self._received = 0
        self._unanswered = set()  # The frame numbers of requests, including those that timed out.
        self._inbox = deque()  # Packets that have arrived, and refusals of those that were sent.

    def _send(self, request):
        self._sent += 1
        frame = self._header + struct.pack("!Q", self._sent) + request
        self._socket.send(frame + _tag(self._key, frame))

    def _receive(self):
        """Waits for a notice, and returns it if it answers the latest frame's request."""
        while True:
            datagram = self._socket.recv(65536)
            frame, tag = datagram[:-32], datagram[-32:]
            number = int.from_bytes(frame[1:9], "big")
            is_signed = hmac.compare_digest(tag, _tag(self._key, frame))
            if is_signed and frame[0] == 4 and number > self._received:
                break

        self._received = number
        answers, notice = int.from_bytes(frame[9:17], "big"), frame[17:]
        if answers not in self._unanswered:
            self._inbox.append(notice)
            return None
        self._unanswered.remove(answers)
        return notice if answers == self._sent else None

    def _ask(self, request, answer=1):
        self._send(request)
        self._unanswered.add(self._sent)
        while (notice := self._receive()) is None:
            pass
        return _body(notice, answer)

    def _next_in_inbox(self, kind):
        while not self._inbox:
            self._receive()
        return _body(self._inbox.popleft(), kind)

    def ping(self):
        self._ask(b"\1")

    # For a homeowner.

    def open_visit(self, technician):
        self._ask(b"\2" + _text(technician))

    def end_visit(self, technician):
        self._ask(b"\3" + _text(technician))

    # For a hub.

    def list_devices(self, hub_address, addresses_by_serial):
        entries = [inet_aton(address) + _text(serial) for serial, address in addresses_by_serial.items()]
        self._ask(b"\5" + inet_aton(hub_address) + b"".join(entries))

    def next_for_device(self):
        """Returns a serial number, and the source, destination and payload of a packet for it."""
        serial, packet = _split_text(self._next_in_inbox(5))
        return serial, *unwrap(packet)

    def reply(self, serial, source, destination, payload):
        self._send(b"\x08" + _text(serial) + wrap(source, destination, payload))

    # For a technician.

    def stand_ins(self, home):
        """Returns the stand-in of each listed device, by its serial number."""
        rest, found = self._ask(b"\6" + _text(home), answer=4), {}
        while rest:
            stand_in = inet_ntoa(rest[:4])
            serial, rest = _split_text(rest[8:])
            found[serial] = stand_in
        return found

    def send(self, from_port, destination, payload):
        self._send(b"\7" + wrap(("100.64.0.1", from_port), destination, payload))

    def next_reply(self):
        """Returns the source, destination and payload of the next packet from a device."""
        return unwrap(self._next_in_inbox(6))
