"""A small client for the relay, written from PROTOCOL.md. It doesn't retry or dial in again."""
import hmac
import os
import socket
import struct
from collections import deque
from socket import inet_aton, inet_ntoa

ROLES = {"hub": 1, "homeowner": 2, "technician": 3}


class Refused(Exception):
    """The relay refused a request. The argument is its reason."""


def _text(value):
    return bytes([len(value)]) + value.encode()


def _split_text(data):
    end = 1 + data[0]
    return data[1:end].decode(), data[end:]


def _tag(key, data):
    return hmac.digest(key, data, "sha256")


def _checksum(data):
    data += b"\0" * (len(data) % 2)
    total = sum(struct.unpack(f"!{len(data) // 2}H", data))
    while total > 0xFFFF:
        total = (total & 0xFFFF) + (total >> 16)
    return 0xFFFF - total


def wrap(source, destination, payload):
    """Builds an IPv4 UDP packet. Each end is an (address, port)."""
    addresses = inet_aton(source[0]) + inet_aton(destination[0])
    ip = struct.pack("!BBHHHBB", 0x45, 0, 28 + len(payload), 0, 0, 64, 17)
    udp = struct.pack("!HHH", source[1], destination[1], 8 + len(payload))
    udp_sum = _checksum(addresses + b"\0\x11" + udp[4:] + udp + payload) or 0xFFFF
    ip_sum = _checksum(ip + addresses)
    return ip + struct.pack("!H", ip_sum) + addresses + udp + struct.pack("!H", udp_sum) + payload


def unwrap(packet):
    """Returns a packet's source, destination and payload."""
    if _checksum(packet[:20]) or _checksum(b"\0\x11" + packet[24:26] + packet[12:]):
        raise ValueError("the packet has a bad checksum")
    ports = struct.unpack("!HH", packet[20:24])
    return (inet_ntoa(packet[12:16]), ports[0]), (inet_ntoa(packet[16:20]), ports[1]), packet[28:]


def _body(notice, kind):
    """Returns the body of a notice, which has to be of this kind."""
    if notice[0] == 2:
        raise Refused(_split_text(notice[1:])[0])
    if notice[0] != kind:
        raise ValueError(f"expected notice {kind}, but got {notice[0]}")
    return notice[1:]


class Session:
    def __init__(self, relay, role, name, hex_key):
        self._socket = socket.socket(socket.AF_INET, socket.SOCK_DGRAM)
        self._socket.settimeout(20)
        self._socket.connect(relay)

        key, party, nonce = bytes.fromhex(hex_key), bytes([ROLES[role]]) + _text(name), os.urandom(32)
        hello = b"\1" + party + nonce
        self._socket.send(hello + _tag(key, hello))
        welcome = self._socket.recv(65536)
        if not hmac.compare_digest(welcome[25:], _tag(key, welcome[:25] + nonce)):
            raise ValueError("the welcome isn't from the relay")

        self._key = _tag(key, b"\0" + welcome[1:25])
        self._header = b"\3" + party + welcome[17:25]
        self._sent = self._received = 0
        self._unanswered = set()  # The frame numbers of requests, including those that timed out.
        self._inbox = deque()  # Packets that have arrived, and refusals of those that were sent.

    def _send(self, request):
        self._sent += 1
        frame = self._header + struct.pack("!Q", self._sent) + request
        self._socket.send(frame + _tag(self._key, frame))

    def _receive(self):
        """Waits for a notice, and returns it if it answers the latest frame's request."""
        while True:
            datagram = self._socket.recv(65536)
            frame, tag = datagram[:-32], datagram[-32:]
            number = int.from_bytes(frame[1:9], "big")
            is_signed = hmac.compare_digest(tag, _tag(self._key, frame))
            if is_signed and frame[0] == 4 and number > self._received:
                break

        self._received = number
        answers, notice = int.from_bytes(frame[9:17], "big"), frame[17:]
        if answers not in self._unanswered:
            self._inbox.append(notice)
            return None
        self._unanswered.remove(answers)
        return notice if answers == self._sent else None

    def _ask(self, request, answer=1):
        self._send(request)
        self._unanswered.add(self._sent)
        while (notice := self._receive()) is None:
            pass
        return _body(notice, answer)

    def _next_in_inbox(self, kind):
        while not self._inbox:
            self._receive()
        return _body(self._inbox.popleft(), kind)

    def ping(self):
        self._ask(b"\1")

    # For a homeowner.

    def open_visit(self, technician):
        self._ask(b"\2" + _text(technician))

    def end_visit(self, technician):
        self._ask(b"\3" + _text(technician))

    # For a hub.

    def list_devices(self, hub_address, addresses_by_serial):
        entries = [inet_aton(address) + _text(serial) for serial, address in addresses_by_serial.items()]
        self._ask(b"\5" + inet_aton(hub_address) + b"".join(entries))

    def next_for_device(self):
        """Returns a serial number, and the source, destination and payload of a packet for it."""
        serial, packet = _split_text(self._next_in_inbox(5))
        return serial, *unwrap(packet)

    def reply(self, serial, source, destination, payload):
        self._send(b"\x08" + _text(serial) + wrap(source, destination, payload))

    # For a technician.

    def stand_ins(self, home):
        """Returns the stand-in of each listed device, by its serial number."""
        rest, found = self._ask(b"\6" + _text(home), answer=4), {}
        while rest:
            stand_in = inet_ntoa(rest[:4])
            serial, rest = _split_text(rest[8:])
            found[serial] = stand_in
        return found

    def send(self, from_port, destination, payload):
        self._send(b"\7" + wrap(("100.64.0.1", from_port), destination, payload))

    def next_reply(self):
        """Returns the source, destination and payload of the next packet from a device."""
        return unwrap(self._next_in_inbox(6))
