// Who gets an answer from the relay.
import server/scenarios
import ../client { done, homeowner, hub, ping, refused, technician }
import ./helpers { ask, dial, send, with_relay }

with scenarios

test "each party's hello is answered with a smaller welcome" {
  with_relay(() => {
    for party in [hub("oak"), homeowner("oak"), technician("ann")] {
      welcome = send("a", party.hello())
      expect party.is_welcome(welcome) and welcome.size < party.hello().size
    }
  })
}

test "a stranger, a forged hello and noise get no answer" {
  with_relay(() => {
    expect send("a", technician("eve").hello()).is_empty()
    hello = homeowner("oak").hello()
    expect send("a", client.signed(hub("oak").key(), hello[..hello.size - 32])).is_empty()
    expect send("a", hello[..hello.size - 1]).is_empty()
    expect send("a", "GET / HTTP/1.1").is_empty()
  })
}

test "a ping is answered, and a request that can't be read is refused" {
  with_relay(() => {
    var ann = dial(technician("ann"))
    expect ask(edit ann, ping) == done
    for request in ["", "\0", "\u{1}x"] { expect ask(edit ann, request) == refused("malformed") }
  })
}
