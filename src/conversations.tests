import random
import tasks
import ./client
import ./house
import ./tcp { with_flags }

fn first_of(kind: Kind) -> Transport {
  match kind {
    :udp => :udp
    :tcp => :tcp(with_flags(client.syn))
    :ping => :echo_request(1)
  }
}

fn Conversations.use(
  edit self,
  technician: Str,
  technician_port: Int,
  serial: Str = "lamp",
  kind: Kind = :udp,
) -> u16 {
  @use_all(technician, [technician_port], serial, kind)[0]
}

fn Conversations.use_all(
  edit self,
  technician: Str,
  technician_ports: [Int],
  serial: Str = "lamp",
  kind: Kind = :udp,
) -> List<u16> {
  conversation = Conversation {
    technician,
    technician_port: u16(technician_ports[0]),
    device_port: none,
    serial,
  }

  ports = @ports_for(kind, conversation, technician_ports.map(port => u16(port)))
  @record(first_of(kind), ports, conversation, Clock.monotonic())
  ports.map(pair => u16(pair.hub))
}

test "each technician, port and device has its own port on the hub, and keeps it" {
  var table = Conversations(65_534)
  for _ in 0..2 {
    expect table.use("ann", 1) == 65_534
    expect table.use("bob", 1) == 51_198
    expect table.use("ann", 2) == 65_535
    expect table.use("ann", 1, "lock") == 63_488
  }
}

test "a port that's freed isn't used again until the rest of its range has been" {
  var table = Conversations(49_152)
  for port in 49_152..51_200 {
    expect table.use("bob", 1) == port
    table.end_all_of("bob")
  }

  expect table.at(:udp, 49_152) is none
  expect table.use("bob", 1) == 49_152
}

test "a port that's in use is skipped when its turn comes round" {
  var table = Conversations(49_152)
  for n in 1..2048 {
    _ = tasks.sleep(1ms)
    expect table.use("ann", 0) == 49_152
    expect table.use("ann", n) == 49_152 + n
  }

  expect table.use("ann", 2048) == 49_153
  expect table.at(:udp, 49_152)?.technician_port == 0
}

test "a ninth technician carries on in the range of the one who left longest ago" {
  var table = Conversations(49_152)
  ports = List.filled_by(house.max_visitors, n => table.use("t{n}", 1))
  for name in ["t5", "t2", "t7", "t5"] { table.end_all_of(name) }

  expect table.use("ann", 1) == ports[5] + 1
  expect table.use("t7", 1) == ports[7] + 1
  expect table.use("t5", 1) == ports[2] + 1
}

test "a technician with too many conversations loses their own stalest one" {
  var table = Conversations(49_152)
  bobs = table.use("bob", 1)
  var anns = List<u16>()
  for n in 0..1024 { anns.push(table.use("ann", n)) }
  _ = tasks.sleep(1s)
  _ = table.use("ann", 0)

  _ = table.use("ann", 1024)
  expect anns.filter(port => table.at(:udp, port) is none) == [anns[1]]
  expect table.at(:udp, bobs) is not none
}

test "each kind takes the ports of the technician's one range in turn, and all end together" {
  var table = Conversations(49_152)
  (first, second) = (each(Kind.all), each(Kind.all))
  expect table.use("ann", 1, kind: first) == 49_152
  expect table.use("bob", 1, kind: second) == 51_200
  expect table.use("ann", 2, kind: second) == if first == second { 49_153 } else { 49_152 }

  table.end_all_of("ann")
  expect Kind.all.all(kind => table.at(kind, 49_152) is none and table.at(kind, 49_153) is none)
  expect Kind.all.filter(kind => table.at(kind, 51_200) is not none) == [second]
}

test "too many conversations of one kind take the room of no other kind" {
  var table = Conversations(49_152)
  for kind in Kind.all { expect table.use("ann", 0, kind: kind) == 49_152 }

  busy = each(Kind.all)
  for n in 1..=1024 { _ = table.use("ann", n, kind: busy) }
  expect Kind.all.filter(kind => table.at(kind, 49_152) is none) == [busy]
}

test "an answer doesn't count as use, and another's idle connection doesn't spare a live one" {
  var table = Conversations(49_152)
  bobs = table.use("bob", 1, kind: :tcp)
  anns = List.filled_by(1024, n => {
    _ = tasks.sleep(1ms)
    table.use("ann", n, kind: :tcp)
  })

  for port in anns.reversed() {
    _ = tasks.sleep(1ms)
    table.record_answer(HubPort(port), with_flags(client.ack))
  }

  _ = table.use("ann", 1024, kind: :tcp)
  expect anns.filter(port => table.at(:tcp, port) is none) == [anns[0]]
  expect table.at(:tcp, bobs) is not none
}

test "a packet's new conversations take different free ports, even at the end of the range" {
  var table = Conversations(65_534)
  expect table.use("ann", 2) == 65_534
  expect table.use_all("ann", [1, 2, 3, 4]) == [65_535, 65_534, 63_488, 63_489]
  expect table.use("ann", 5) == 63_490
  expect table.use_all("bob", [1, 2]) == [51_198, 51_199]
}

test "none of a packet's conversations makes room for another, even if the clock hasn't moved" {
  var table = Conversations(49_152)
  earlier = List.filled_by(1024, n => table.use("ann", n))
  if each(true, false) { _ = tasks.sleep(1ms) }

  used = table.use_all("ann", [0, 2000, 2001, 2])
  expect (used[0], used[3]) == (earlier[0], earlier[2])
  expect (earlier + used).filter(port => table.at(:udp, port) is none) == [earlier[1], earlier[3]]
}

data Written { port: u16, packet: Int }

test "in a long run of packets with several ports, only the stalest others make room" {
  var rng = random.new(1), table = Conversations(65_000), model = Map<Int, Written>()
  for packet in 0..1200 {
    _ = tasks.sleep(1us)
    numbers = Set.of(List.filled_by(1 + rng.below(8), _ => rng.below(3000))).keys()
    for at, port in table.use_all("ann", numbers) {
      if model.get(numbers[at]) is some(earlier) { expect earlier.port == port }
      model[numbers[at]] = Written { port, packet }
    }

    lost = model.values().filter(one => table.at(:udp, one.port) is none)
    expect lost.size == max(model.size - 1024, 0)
    model.retain((_, one) => not lost.has(one))
    expect lost.all(one => model.all((_, kept) => one.packet <= kept.packet))
    expect model.all((number, one) => table.at(:udp, one.port)?.technician_port == number)
  }
}

data Modeled { number: Int, port: HubPort, progress: Progress }

// The model is a list for each kind, in the order that Ann last wrote to them.
test "in a long run of all kinds, the conversation that makes room is the one that a model picks" {
  var rng = random.new(1), table = Conversations(65_000)
  var lists = Kind.all.map(_ => List<Modeled>())
  answer_rate = each(0.3, 0.99, 1.0)
  for _ in 0..9000 {
    _ = tasks.sleep(1us)
    (kind, number) = (Kind.all[rng.below(3)], rng.below(4000))
    edit list = lists[Int(kind)]
    port = HubPort(table.use("ann", number, kind: kind))
    var progress = Progress {}
    if list.find_where(one => one.number == number) is some(at) {
      earlier = list.remove(at)
      expect earlier.port == port
      if not earlier.progress.is_closed() { progress = earlier.progress }
    } else if list.size == 1024 {
      dropped = list.remove(list.find_where(one => not one.progress.is_live()) else 0)
      expect table.at(kind, dropped.port) is none
    }

    if kind is :tcp and rng.chance(answer_rate) {
      answer = with_flags(if rng.chance(0.02) { client.rst } else { client.ack })
      table.record_answer(port, answer)
      progress = progress.after_device(answer)
    }

    list.push(Modeled { number, port, progress })
    expect table.by_port(kind).size == list.size
  }

  for kind in Kind.all {
    expect lists[Int(kind)].all(one => table.at(kind, one.port)?.technician_port == one.number)
  }
}

// A device can't tell that a conversation has ended, and may write to its port at any later time.
test "however eight technicians come, go and talk, no port passes from one to another" {
  var rng = random.new(each(1..=4))
  var table = Conversations(HubPort(49_152 + rng.below(16_384)))
  var holders = Map<u16, Text>(), started = 0
  while started < 20_000 {
    technician = "t{rng.below(8)}"
    for _ in 0..rng.below(1 << rng.between(1, 12)) {
      started += 1
      port = table.use(technician, started)
      expect holders.get_or_insert(port, technician) == technician
    }

    if rng.chance(0.7) { table.end_all_of(technician) }
  }
}
