#!/usr/bin/env python3
"""Takes the built relay to each of its limits, and then kills and restarts it."""
import os
import socket
import subprocess
import sys
import time

sys.dont_write_bytecode = True
from harness import RELAY, command, dial, outcome, running_relay, write_config
from tunnel import ACK, SYN, Echo, Segment  # The harness puts examples/ on the path.

HOMES = [f"{n:032}" for n in range(4095)]
HOME = HOMES[-1]
TECHNICIANS = [f"t{n}" for n in range(8)]
HUB = "10.0.0.1"

# The largest message, with as many address fields as fit in it.
OPENING = b"all fields: "
FIELDS = range(len(OPENING), 65_000 - 28, 4)

# The same, with endpoints.
ENDPOINT_OPENING = b"ends"
ENDPOINTS = range(len(ENDPOINT_OPENING), 65_000 - 28, 6)

MESSAGES = [
    {"port": "any", "starts_with": OPENING.hex(), "addresses": list(FIELDS)},
    {"port": "any", "starts_with": ENDPOINT_OPENING.hex(), "endpoints": list(ENDPOINTS)},
]


def exit_code(homes, data, *options):
    write_config(homes, TECHNICIANS, MESSAGES)
    return subprocess.run(command(*options, data=data), stderr=subprocess.DEVNULL, timeout=60).returncode


def devices(numbers):
    """The serial numbers are as long and as alike as they can be."""
    return {f"{n:064}": f"10.1.{at // 256}.{at % 256}" for at, n in enumerate(numbers)}


def round_trip(hub, technician, port, stand_in, payload):
    technician.send(port, (stand_in, 80), payload)
    serial, back, device, arrived = hub.next_for_device()
    assert arrived == payload
    hub.reply(serial, device, back, payload)
    assert technician.next_reply() == ((stand_in, 80), ("100.64.0.1", port), payload)
    return back


def ping(hub, technician, identifier, stand_in, data):
    technician.send(identifier, (stand_in, 0), Echo(1, data))
    serial, back, device, arrived = hub.next_for_device()
    assert arrived == Echo(1, data)
    answer = Echo(1, data, is_reply=True)
    hub.reply(serial, device, back, answer)
    assert technician.next_reply() == ((stand_in, 0), ("100.64.0.1", identifier), answer)
    return back


def connect(hub, technician, port, stand_in):
    technician.send(port, (stand_in, 80), Segment(SYN, 1))
    serial, back, device, _ = hub.next_for_device()
    hub.reply(serial, device, back, Segment(SYN | ACK, 1, 2))
    assert technician.next_reply() == ((stand_in, 80), ("100.64.0.1", port), Segment(SYN | ACK, 1, 2))
    return back


def send_the_largest_segment_and_ping(hub, technician, port, stand_in):
    """Their data starts as the declared message does, and mustn't be translated."""
    data = OPENING + socket.inet_aton(stand_in) * len(FIELDS)
    ping(hub, technician, port, stand_in, data)
    segment = Segment(ACK, 2, 2, data[: 65_000 - 80], options=b"\1" * 40)
    round_trip(hub, technician, port, stand_in, segment)
    for too_large in [Echo(1, data + b"x"), segment._replace(data=segment.data + b"x")]:
        technician.send(port, (stand_in, 80), too_large)
        assert outcome(technician.next_reply) == "bad_packet"


def echo_from_another_port(hub, technician, stand_in):
    message = OPENING + socket.inet_aton(stand_in) * len(FIELDS)
    technician.send(1, (stand_in, 4000), message)
    serial, back, (address, _), arrived = hub.next_for_device()
    assert arrived == OPENING + socket.inet_aton(address) * len(FIELDS)
    hub.reply(serial, (address, 50123), back, arrived)
    assert technician.next_reply() == ((stand_in, 50123), ("100.64.0.1", 1), message)


def naming(address, ports):
    """Returns the largest message, whose endpoints go round these ports."""
    named = [ports[n % len(ports)] for n in range(len(ENDPOINTS))]
    return ENDPOINT_OPENING + b"".join(socket.inet_aton(address) + port.to_bytes(2, "big") for port in named)


def name_the_most_ports(hub, technician, stand_in):
    # That's more ports than the technician's range has.
    too_many = naming("100.64.0.1", range(len(ENDPOINTS)))
    for message, reason in [(too_many, "untranslatable"), (too_many[:-1], "short_message")]:
        technician.send(1, (stand_in, 80), message)
        assert outcome(technician.next_reply) == reason

    # The technician replaces all of their conversations, eight at a time, and the device names them all.
    ports, hub_ports = range(5000, 5000 + 1024), []
    for first in ports[::8]:
        technician.send(first, (stand_in, 80), naming("100.64.0.1", range(first, first + 8)))
        serial, back, device, arrived = hub.next_for_device()
        hub_ports += [int.from_bytes(arrived[at + 4 : at + 6], "big") for at in ENDPOINTS[:8]]
        assert arrived == naming(HUB, hub_ports[-8:])
    hub.reply(serial, device, back, naming(HUB, hub_ports))
    assert technician.next_reply() == ((stand_in, 80), ("100.64.0.1", first), naming("100.64.0.1", ports))


def fill_a_house():
    assert exit_code(HOMES, "data") == 3, "a second relay can't share the data"
    hub, owner = dial("hub", HOME), dial("homeowner", HOME)
    hub.list_devices(HUB, devices(range(512)))
    for _ in range(2):  # The first fills the block, and the second finds it full.
        assert outcome(lambda: hub.list_devices(HUB, devices(range(511, 1023)))) == "no_stand_ins_left"

    hub_ports, tcp_ports, identifiers = set(), set(), set()
    began = time.monotonic()
    for name in TECHNICIANS:
        owner.open_visit(name)
        technician = dial("technician", name)
        stand_ins = technician.stand_ins(HOME)
        assert len(stand_ins) == 511 and stand_ins[f"{1021:064}"] == "100.127.255.254"
        for port in range(1, 1101):
            hub_ports.add(round_trip(hub, technician, port, "100.127.255.254", b"x"))
            tcp_ports.add(connect(hub, technician, port, "100.127.255.254"))
            identifiers.add(ping(hub, technician, port, "100.127.255.254", b"x"))
    assert len(hub_ports) == len(tcp_ports) == len(identifiers) == 8800
    print(f"8,800 conversations of each kind took {time.monotonic() - began:.1f} s")

    round_trip(hub, technician, 1, "100.127.255.254", os.urandom(65_000 - 28))
    send_the_largest_segment_and_ping(hub, technician, 1100, "100.127.255.254")
    echo_from_another_port(hub, technician, "100.127.255.254")
    name_the_most_ports(hub, technician, "100.127.255.254")
    technician.send(1, ("100.127.255.254", 80), bytes(65_000 - 27))
    assert outcome(technician.next_reply) == "bad_packet"

    with socket.socket(socket.AF_INET, socket.SOCK_DGRAM) as stranger:
        for size in [0, 1, 65_507]:
            stranger.sendto(b"\3" * size, RELAY)
    hub.ping()


def find_the_same_stand_ins():
    dial("hub", HOME).list_devices(HUB, devices([1021, 0]))
    technician = dial("technician", "t0")
    assert outcome(lambda: technician.stand_ins(HOME)) == "no_visit"
    dial("homeowner", HOME).open_visit("t0")
    assert list(technician.stand_ins(HOME).values()) == ["100.127.255.254", "100.127.252.1"]


write_config(HOMES, TECHNICIANS, MESSAGES)
with running_relay("--first-run") as relay:
    fill_a_house()
    relay.kill()
assert exit_code(HOMES, "data", "--first-run") == 2
assert exit_code(HOMES, "dta") == 2 and not os.path.exists("dta")
with running_relay() as relay:
    find_the_same_stand_ins()
assert relay.returncode == 0
assert exit_code(["one-more"], "data") == 1, "there's no block for a 4,096th home"
assert exit_code(["Bad Name"], "other", "--first-run") == 2
