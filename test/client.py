#!/usr/bin/env python3
"""Runs examples/tunnel.py against the built relay, with notices that arrive at awkward times."""
import contextlib
import json
import os
import socket
import subprocess
import sys

sys.dont_write_bytecode = True
sys.path.insert(0, os.path.join(os.path.dirname(os.path.abspath(__file__)), "..", "examples"))
from tunnel import Session

RELAY = ("127.0.0.1", int(os.environ["PORT"]))
KEYS = {"hub": "11" * 32, "homeowner": "22" * 32, "technician": "33" * 32}
LAMP = ("100.64.4.1", 80)


class Faulty:
    """A socket that loses what's sent, or gives up on an answer that's on its way."""

    def __init__(self, real, loses):
        self._real, self._loses = real, loses

    def send(self, datagram):
        if not self._loses:
            self._real.send(datagram)
            self._real.recv(1, socket.MSG_PEEK)

    def recv(self, size):
        if not self._loses:
            raise socket.timeout
        self._real.settimeout(0.05)
        return self._real.recv(size)


@contextlib.contextmanager
def times_out(session, loses):
    real = session._socket
    session._socket = Faulty(real, loses)
    try:
        yield
    except socket.timeout:
        pass
    else:
        raise AssertionError("a request that had no answer seemed to succeed")
    finally:
        session._socket = real
        real.settimeout(20)


def begin_visit():
    hub, owner = (Session(RELAY, role, "oak", KEYS[role]) for role in ["hub", "homeowner"])
    hub.list_devices("192.168.1.2", {"lamp": "192.168.1.20"})
    owner.open_visit("ann")
    return hub, owner, Session(RELAY, "technician", "ann", KEYS["technician"])


def a_late_answer_doesnt_confirm_an_end_that_was_lost():
    _, owner, _ = begin_visit()
    with times_out(owner, loses=False):
        owner.open_visit("ann")
    with times_out(owner, loses=True):
        owner.end_visit("ann")


def a_ping_doesnt_lose_a_packet():
    hub, _, ann = begin_visit()
    ann.send(5000, LAMP, b"on?")
    ann.ping()
    hub.ping()
    assert hub.next_for_device()[3] == b"on?"


with open("relay.json", "w") as file:
    home = {"hub_key": KEYS["hub"], "homeowner_key": KEYS["homeowner"]}
    json.dump({"homes": {"oak": home}, "technicians": {"ann": KEYS["technician"]}}, file)

command = [os.environ["PROGRAM"], "--listen", "%s:%d" % RELAY, "--config", "relay.json", "--data", "data"]
with subprocess.Popen(command, stdout=subprocess.PIPE) as relay:
    try:
        assert relay.stdout.readline().startswith(b"listening")
        a_late_answer_doesnt_confirm_an_end_that_was_lost()
        a_ping_doesnt_lose_a_packet()
    finally:
        relay.terminate()
