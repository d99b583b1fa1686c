// These tests run the real main on a simulated network and clock.
import server/scenarios { checkpoint, send_sigterm, udp_connect_to, write_bytes }
import ./client {
  done, end_visit, homeowner, hub, Identity, open_visit, ping, refused, Session, show_visitors,
  silence, technician, visitors,
}

with scenarios

fn config_file() -> Text {
  homes = ["maple", "oak"].map(name => {
    keys = `"hub_key": "HUB", "homeowner_key": "OWNER"`
      .replace("HUB", hub(name).hex_key())
      .replace("OWNER", homeowner(name).hex_key())
    "\"{name}\": \{{keys}}"
  })

  technicians = ["ann", "bob"].map(name => "\"{name}\": \"{technician(name).hex_key()}\"")
  "\{\"homes\": \{{homes.join(",")}}, \"technicians\": \{{technicians.join(",")}}}"
}

fn with_relay(scene: fn()) {
  scenarios.run(
    main,
    settings: ["--listen", "127.0.0.1:8090", "--config", "relay.json", "--data", "data"],
    files: [("relay.json", config_file())],
    scene,
  )
}

// Sends a datagram from the named socket, and returns the next one that arrives there, if any.
fn send(socket: Str, datagram: [u8]) -> List<u8> {
  udp_connect_to(socket, 8090)
  write_bytes(socket, datagram, 100ms).bytes()
}

fn socket_of(party: Identity) -> Text { "{party.role.name} {party.name}" }

fn dial(party: Identity) -> Session { party.session(send(socket_of(party), party.hello())) }

fn exchange_frames(session: Session, frame: [u8]) -> List<u8> {
  datagram = send(socket_of(session.party), frame)
  if datagram.is_empty() { silence } else { session.notice_in(datagram) }
}

// Sends a request, and returns the next notice that its sender gets.
fn ask(edit session: Session, request: [u8]) -> List<u8> {
  frame = session.frame(request)
  exchange_frames(session, frame)
}

test "each party's hello is answered with a smaller welcome" {
  with_relay(() => {
    for party in [hub("oak"), homeowner("oak"), technician("ann")] {
      welcome = send("a", party.hello())
      expect party.is_welcome(welcome) and welcome.size < party.hello().size
    }
  })
}

test "a stranger, a forged hello and noise get no answer" {
  with_relay(() => {
    expect send("a", technician("eve").hello()).is_empty()
    hello = homeowner("oak").hello()
    expect send("a", client.signed(hub("oak").key(), hello[..hello.size - 32])).is_empty()
    expect send("a", hello[..hello.size - 1]).is_empty()
    expect send("a", "GET / HTTP/1.1").is_empty()
  })
}

test "a ping is answered, and a request that can't be read is refused" {
  with_relay(() => {
    var ann = dial(technician("ann"))
    expect ask(edit ann, ping) == done
    for request in ["", "\0", "\u{1}x"] { expect ask(edit ann, request) == refused("malformed") }
  })
}

test "homeowners open and end the visits to their own houses" {
  with_relay(() => {
    var oak = dial(homeowner("oak")), maple = dial(homeowner("maple"))
    for name in ["ann", "bob", "ann"] { expect ask(edit oak, open_visit(name)) == done }
    expect ask(edit maple, end_visit("ann")) == done
    expect ask(edit maple, show_visitors) == visitors([])
    expect ask(edit oak, show_visitors) == visitors(["ann", "bob"])

    expect ask(edit oak, end_visit("ann")) == done
    expect ask(edit oak, end_visit("bobb")) == refused("unknown_technician")
    expect ask(edit oak, open_visit("eve")) == refused("unknown_technician")
    expect ask(edit oak, show_visitors) == visitors(["bob"])
  })
}

test "neither a hub nor a technician can open a visit" {
  with_relay(() => {
    for party in [hub("oak"), technician("ann")] {
      var session = dial(party)
      expect ask(edit session, open_visit("ann")) == refused("wrong_role")
    }
  })
}

test "a visit that has ended isn't opened again by a replayed or a late request" {
  with_relay(() => {
    var oak = dial(homeowner("oak"))
    first = oak.frame(open_visit("ann"))
    expect exchange_frames(oak, first) == done
    delayed = oak.frame(open_visit("ann"))
    expect ask(edit oak, end_visit("ann")) == done

    for frame in [first, delayed] { expect exchange_frames(oak, frame) == silence }
    expect ask(edit oak, show_visitors) == visitors([])
  })
}

test "the relay stops cleanly when it's told to" {
  with_relay(() => {
    since = checkpoint()
    send_sigterm()
    expect since.exit_codes() == [0]
  })
}
