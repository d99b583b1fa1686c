#!/usr/bin/env python3
"""Runs examples/tunnel.py against the built relay, with notices that arrive at awkward times."""
import contextlib
import itertools
import socket
import sys
import time

sys.dont_write_bytecode = True
from harness import dial, outcome, running_relay, write_config

LAMP = ("100.64.4.1", 80)


class Faulty:
    """A socket that loses what's sent, or gives up on an answer that's on its way."""

    def __init__(self, real, loses):
        self._real, self._loses = real, loses

    def send(self, datagram):
        if not self._loses:
            self._real.send(datagram)
            self._real.recv(1, socket.MSG_PEEK)

    def recv(self, size):
        if not self._loses:
            raise socket.timeout
        self._real.settimeout(0.05)
        return self._real.recv(size)


@contextlib.contextmanager
def times_out(session, loses):
    real = session._socket
    session._socket = Faulty(real, loses)
    try:
        yield
    except socket.timeout:
        pass
    else:
        raise AssertionError("a request that had no answer seemed to succeed")
    finally:
        session._socket = real
        real.settimeout(20)


def begin_visit():
    hub, owner = dial("hub", "oak"), dial("homeowner", "oak")
    hub.list_devices("192.168.1.2", {"lamp": "192.168.1.20"})
    owner.open_visit("ann")
    return hub, owner, dial("technician", "ann")


def a_late_answer_doesnt_confirm_an_end_that_was_lost():
    _, owner, _ = begin_visit()
    with times_out(owner, loses=False):
        owner.open_visit("ann")
    with times_out(owner, loses=True):
        owner.end_visit("ann")


def a_ping_doesnt_lose_a_packet():
    hub, _, ann = begin_visit()
    ann.send(5000, LAMP, b"on?")
    ann.ping()
    hub.ping()
    assert hub.next_for_device()[3] == b"on?"


def each_call_gets_its_own_notice(events):
    hub, _, ann = begin_visit()
    ann.send(5000, LAMP, b"on?")
    serial, back, lamp, _ = hub.next_for_device()
    owed = []
    for at, event in enumerate([*events, "reply"]):
        if event == "reply":
            hub.reply(serial, lamp, back, bytes([at]))
            hub.ping()
            owed.append((LAMP, ("100.64.0.1", 5000), bytes([at])))
        elif event == "refused packet":
            ann.send(5000, ("100.64.4.2", 80), b"on?")
            owed.append("unknown_device")
        elif event == "late answer":
            with times_out(ann, loses=False):
                ann.stand_ins("elm")
        elif event == "refused request":
            assert outcome(lambda: ann.end_visit("ann")) == "wrong_role", events
        else:
            assert outcome(lambda: ann.stand_ins("oak")) == {"lamp": LAMP[0]}, events
    assert [outcome(ann.next_reply) for _ in owed] == owed, events


write_config(["oak"], ["ann"])
with running_relay("--first-run"):
    kinds = ["reply", "refused packet", "late answer", "refused request", "request"]
    for events in itertools.product(kinds, repeat=2):
        each_call_gets_its_own_notice(events)
        time.sleep(0.11)  # Listing and showing devices are limited to 19 times a second.
    a_late_answer_doesnt_confirm_an_end_that_was_lost()
    a_ping_doesnt_lose_a_packet()
