"""What the scripts here share: starting the built relay, dialing in to it, and reading its refusals."""
import contextlib
import hashlib
import json
import os
import pathlib
import subprocess
import sys

PROJECT = pathlib.Path(__file__).resolve().parent.parent
sys.path.insert(0, str(PROJECT / "examples"))
from tunnel import Refused, Session

RELAY = ("127.0.0.1", int(os.environ["PORT"]))


def key(role, name):
    return hashlib.sha256(f"{role} {name}".encode()).hexdigest()


def write_config(homes, technicians, messages=()):
    config = {
        "homes": {home: {"hub_key": key("hub", home), "homeowner_key": key("homeowner", home)} for home in homes},
        "technicians": {name: key("technician", name) for name in technicians},
        "messages": messages,
    }
    if not messages:
        del config["messages"]  # An installer may leave it out too.
    with open("relay.json", "w") as file:
        json.dump(config, file)


def command(*options, data="data"):
    return [os.environ["PROGRAM"], "--listen", "%s:%d" % RELAY, "--config", "relay.json", "--data", data, *options]


@contextlib.contextmanager
def running_relay(*options):
    """Yields the relay's process once it's listening, and then stops it and waits for it to exit."""
    with subprocess.Popen(command(*options), stdout=subprocess.PIPE) as relay:
        try:
            assert relay.stdout.readline().startswith(b"listening")
            yield relay
        finally:
            relay.terminate()


def dial(role, name):
    return Session(RELAY, role, name, key(role, name))


def outcome(call):
    """Returns the call's result, or the reason if the relay refused it."""
    try:
        return call()
    except Refused as reason:
        return str(reason)
