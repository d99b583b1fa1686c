// README.md's KNX example. The lamp plays the gateway.
import server/scenarios
import ../client { to_device, to_technician, udp }
import ./helpers {
  connect_request, field_bytes, hex, lamp_address, lamp_stand_in, laptop, Visit, with_visit,
}

with scenarios

const readme: [u8] = embed "../../README.md"

fn readme_entries() -> Text {
  text = readme.utf8() else panic("it's text")
  rest = text.cut_text(`"messages": [`).1 else panic("README.md has an example")
  rest.cut_text("```").0.cut_last(']').0
}

fn Visit.ann_tells_gateway(edit self, from: Str, said: [u8], heard: [u8]) {
  expect @ann_sends(udp(laptop, "{lamp_stand_in}:3671", said))
    == to_device("lamp", udp(from, "{lamp_address}:3671", heard))
}

fn Visit.gateway_tells_ann(edit self, through: Str, said: [u8], heard: [u8]) {
  expect @lamp_sends(udp("{lamp_address}:3671", through, said))
    == to_technician(udp("{lamp_stand_in}:3671", laptop, heard))
}

test "README.md's KNX example gets through a job, from connecting to disconnecting" {
  with_visit(readme_entries(), (edit visit) => {
    (control, tunnel) = visit.ann_asks_to_connect()
    expect tunnel != control
    elsewhere = connect_request(laptop, "192.168.0.50:5001")
    visit.refuses_ann(udp(laptop, "{lamp_stand_in}:3671", elsewhere), "untranslatable")

    visit.gateway_tells_ann(
      control,
      hex("06 10 02 06 00 14 15 00 08 01 c0 a8 01 14 0e 57 04 04 11 ff"),
      hex("06 10 02 06 00 14 15 00 08 01 64 40 04 01 0e 57 04 04 11 ff"),
    )
    error = hex("06 10 02 06 00 08 00 24")
    visit.gateway_tells_ann(control, error, error)

    for service in ["07", "09"] {
      opening = hex("06 10 02 {service} 00 10 15 00 08 01")
      said = opening + hex("64 40 00 01 13 88")
      visit.ann_tells_gateway(control, said, opening + field_bytes(control))
    }

    visit.gateway_tells_ann(
      control,
      hex("06 10 02 09 00 10 15 00 08 01 c0 a8 01 14 0e 57"),
      hex("06 10 02 09 00 10 15 00 08 01 64 40 04 01 0e 57"),
    )
  })
}

type Telegram = List<u8> where it.size <= 255

// A connection is a tunnel to the bus, or else one for managing the gateway itself.
data KnxJob { is_tunnel: Bool, channel: u8, status: u8, telegram: Telegram }

fn knx(service: u16, body: [u8]) -> List<u8> {
  concat([[6, 16], service.be_bytes(), u16(6 + body.size).be_bytes(), body])
}

// Returns each kind of message in a connection, as it's written by whoever is at this endpoint.
fn KnxJob.messages_from(self, sender: Str) -> List<List<u8>> {
  own = concat([[8, 1], field_bytes(sender)])
  details = hex(if @is_tunnel { "04 04 02 00" } else { "02 03" })
  data_service: u16 = if @is_tunnel { 0x0420 } else { 0x0310 }
  [
    knx(0x0205, concat([own, own, details])),  // connect
    knx(0x0206, concat([[@channel, 0], own, details])),
    knx(0x0206, [0, @status]),
    knx(data_service, concat([[4, @channel, 0, 0], @telegram])),
    knx(data_service + 1, [4, @channel, 0, @status]),
    knx(0x0207, concat([[@channel, 0], own])),  // heartbeat
    knx(0x0208, [@channel, @status]),
    knx(0x0209, concat([[@channel, 0], own])),  // disconnect
    knx(0x020a, [@channel, @status]),
  ]
}

test "README.md's KNX example translates the sender in each message of any connection" (
  job: KnxJob,
) {
  with_visit(readme_entries(), (edit visit) => {
    (control, _) = visit.ann_asks_to_connect()
    for at, said in job.messages_from(laptop) {
      visit.ann_tells_gateway(control, said, job.messages_from(control)[at])
    }

    for at, said in job.messages_from("{lamp_address}:3671") {
      visit.gateway_tells_ann(control, said, job.messages_from("{lamp_stand_in}:3671")[at])
    }
  })
}
