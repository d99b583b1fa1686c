"""Starts a relay, and plays out a visit to two houses: demo.py PROGRAM [PORT]"""
import json
import secrets
import subprocess
import sys
import tempfile
from socket import inet_aton, inet_ntoa

from tunnel import ACK, FIN, SYN, Echo, Refused, Segment, Session

HOMES = ["maple", "oak"]


def new_key():
    return secrets.token_hex(32)


CONFIG = {
    "homes": {home: {"hub_key": new_key(), "homeowner_key": new_key()} for home in HOMES},
    "technicians": {"ann": new_key()},
    "messages": [{"port": 4000, "starts_with": b"I am ".hex(), "addresses": [5]}],
}


def ping(technician, hub, stand_in):
    """Returns where the answer came from, and its data."""
    technician.send(7, (stand_in, 0), Echo(sequence=1, data=b"hi"))
    serial, back, device, echo = hub.next_for_device()
    hub.reply(serial, device, back, echo._replace(is_reply=True))
    (address, _), _, answer = technician.next_reply()
    return address, answer.data.decode()


def following(segment, flags, data=b""):
    """Returns the other side's next segment, which acknowledges this one."""
    size = len(segment.data) + bool(segment.flags & (SYN | FIN))
    return Segment(flags | ACK, segment.acknowledgment, segment.sequence + size, data)


def serve_segment(hub):
    """Plays a device whose web server has one page."""
    serial, back, device, segment = hub.next_for_device()
    if segment.flags & SYN:
        hub.reply(serial, device, back, following(segment, SYN)._replace(sequence=9000))
    elif segment.data.startswith(b"GET / "):
        page = b"HTTP/1.0 200 OK\r\n\r\n<h1>Lamp settings</h1>"
        hub.reply(serial, device, back, following(segment, FIN, page))
    elif segment.flags & FIN:
        hub.reply(serial, device, back, following(segment, ACK))


def fetch(technician, hub, stand_in):
    """Opens a connection, asks for a page, closes the connection and returns the page."""

    def exchange(segment):
        technician.send(40000, (stand_in, 80), segment)
        serve_segment(hub)
        return technician.next_reply()[2]

    accepted = exchange(Segment(SYN, sequence=1000))
    response = exchange(following(accepted, ACK, b"GET / HTTP/1.0\r\n\r\n"))
    exchange(following(response, FIN))
    return response.data.decode().partition("\r\n\r\n")[2]


def play(relay):
    keys = CONFIG["homes"]
    hubs = {home: Session(relay, "hub", home, keys[home]["hub_key"]) for home in HOMES}
    owners = {home: Session(relay, "homeowner", home, keys[home]["homeowner_key"]) for home in HOMES}
    ann = Session(relay, "technician", "ann", CONFIG["technicians"]["ann"])

    def ask_lamp(home, stand_in):
        ann.send(5000, (stand_in, 4000), b"who?")
        serial, hub, lamp, _ = hubs[home].next_for_device()
        hubs[home].reply(serial, lamp, hub, b"I am " + inet_aton(lamp[0]))
        _, _, answer = ann.next_reply()
        print(f"{home}'s lamp says that it's {lamp[0]}, and Ann hears {inet_ntoa(answer[5:])}")

    lamps = {}
    for home in HOMES:
        hubs[home].list_devices("192.168.1.2", {"lamp": "192.168.1.20"})
        owners[home].open_visit("ann")
        lamps[home] = ann.stand_ins(home)["lamp"]
        ask_lamp(home, lamps[home])

    print("oak's lamp moves, and a lock takes its address")
    hubs["oak"].list_devices("192.168.1.2", {"lamp": "192.168.1.77", "lock": "192.168.1.20"})
    ask_lamp("oak", lamps["oak"])

    address, data = ping(ann, hubs["oak"], lamps["oak"])
    print(f"Ann pings oak's lamp, and {address} answers: {data}")
    print(f"Ann fetches its page: {fetch(ann, hubs['oak'], lamps['oak'])}")

    owners["oak"].end_visit("ann")
    ann.send(5000, (lamps["oak"], 4000), b"who?")
    try:
        ann.next_reply()
    except Refused as reason:
        print(f"oak's owner ends the visit, and Ann's next packet is refused: {reason}")


def main(program, port="7400"):
    with tempfile.TemporaryDirectory() as folder:
        with open(f"{folder}/relay.json", "w") as file:
            json.dump(CONFIG, file)
        options = ["--config", f"{folder}/relay.json", "--data", f"{folder}/data", "--first-run"]
        command = [program, "--listen", f"127.0.0.1:{port}", *options]
        with subprocess.Popen(command, stdout=subprocess.PIPE) as relay:
            try:
                if not relay.stdout.readline():
                    sys.exit("the relay didn't start")
                play(("127.0.0.1", int(port)))
            finally:
                relay.terminate()


if __name__ == "__main__":
    main(*sys.argv[1:])
