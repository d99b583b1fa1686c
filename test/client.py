#!/usr/bin/env python3
"""Runs examples/tunnel.py against the built relay, with notices that arrive at awkward times."""
import contextlib
import itertools
import json
import os
import socket
import subprocess
import sys
import time

sys.dont_write_bytecode = True
sys.path.insert(0, os.path.join(os.path.dirname(os.path.abspath(__file__)), "..", "examples"))
from tunnel import Refused, Session

RELAY = ("127.0.0.1", int(os.environ["PORT"]))
KEYS = {"hub": "11" * 32, "homeowner": "22" * 32, "technician": "33" * 32}
LAMP = ("100.64.4.1", 80)


class Faulty:
    """A socket that loses what's sent, or gives up on an answer that's on its way."""

    def __init__(self, real, loses):
        self._real, self._loses = real, loses

    def send(self, datagram):
        if not self._loses:
            self._real.send(datagram)
            self._real.recv(1, socket.MSG_PEEK)

    def recv(self, size):
        if not self._loses:
            raise socket.timeout
        self._real.settimeout(0.05)
        return self._real.recv(size)


@contextlib.contextmanager
def times_out(session, loses):
    real = session._socket
    session._socket = Faulty(real, loses)
    try:
        yield
    except socket.timeout:
        pass
    else:
        raise AssertionError("a request that had no answer seemed to succeed")
    finally:
        session._socket = real
        real.settimeout(20)


def begin_visit():
    hub, owner = (Session(RELAY, role, "oak", KEYS[role]) for role in ["hub", "homeowner"])
    hub.list_devices("192.168.1.2", {"lamp": "192.168.1.20"})
    owner.open_visit("ann")
    return hub, owner, Session(RELAY, "technician", "ann", KEYS["technician"])


def a_late_answer_doesnt_confirm_an_end_that_was_lost():
    _, owner, _ = begin_visit()
    with times_out(owner, loses=False):
        owner.open_visit("ann")
    with times_out(owner, loses=True):
        owner.end_visit("ann")


def a_ping_doesnt_lose_a_packet():
    hub, _, ann = begin_visit()
    ann.send(5000, LAMP, b"on?")
    ann.ping()
    hub.ping()
    assert hub.next_for_device()[3] == b"on?"


def outcome(call):
    try:
        return call()
    except Refused as reason:
        return str(reason)


def each_call_gets_its_own_notice(events):
    hub, _, ann = begin_visit()
    ann.send(5000, LAMP, b"on?")
    serial, back, lamp, _ = hub.next_for_device()
    owed = []
    for at, event in enumerate([*events, "reply"]):
        if event == "reply":
            hub.reply(serial, lamp, back, bytes([at]))
            hub.ping()
            owed.append((LAMP, ("100.64.0.1", 5000), bytes([at])))
        elif event == "refused packet":
            ann.send(5000, ("100.64.4.2", 80), b"on?")
            owed.append("unknown_device")
        elif event == "late answer":
            with times_out(ann, loses=False):
                ann.stand_ins("elm")
        elif event == "refused request":
            assert outcome(lambda: ann.end_visit("ann")) == "wrong_role", events
        else:
            assert outcome(lambda: ann.stand_ins("oak")) == {"lamp": LAMP[0]}, events
    assert [outcome(ann.next_reply) for _ in owed] == owed, events


with open("relay.json", "w") as file:
    home = {"hub_key": KEYS["hub"], "homeowner_key": KEYS["homeowner"]}
    json.dump({"homes": {"oak": home}, "technicians": {"ann": KEYS["technician"]}}, file)

command = [os.environ["PROGRAM"], "--listen", "%s:%d" % RELAY, "--config", "relay.json", "--data", "data"]
with subprocess.Popen([*command, "--first-run"], stdout=subprocess.PIPE) as relay:
    try:
        assert relay.stdout.readline().startswith(b"listening")
        kinds = ["reply", "refused packet", "late answer", "refused request", "request"]
        for events in itertools.product(kinds, repeat=2):
            each_call_gets_its_own_notice(events)
            time.sleep(0.11)  # Listing and showing devices are limited to 19 times a second.
        a_late_answer_doesnt_confirm_an_end_that_was_lost()
        a_ping_doesnt_lose_a_packet()
    finally:
        relay.terminate()
