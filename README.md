# Every House, Same Addresses

A UDP tunnel relay that lets an installer reach devices in many homes with identical private
addresses. [PROTOCOL.md](PROTOCOL.md) says what hubs, homeowners and technicians send it.
