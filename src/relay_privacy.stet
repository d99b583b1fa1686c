// Proves that a technician learns nothing of a house without a visit. Nothing calls this code.
part of relay

// The two relays agree on the houses that this technician is visiting. Any other house may differ
// in every way, or be missing from one of them.
spec fn look_alike(one: Relay, other: Relay, technician: Name) -> Bool {
  identical(one.layouts, other.layouts) and every home: Name {
    if one.is_visiting(technician, home) or other.is_visiting(technician, home) {
      identical(one.houses.get(home), other.houses.get(home))
    }
  }
}

// **Privacy.** Whatever the technician asks, both relays do the same, down to a refusal's reason.
pub fn other_houses_make_no_difference(
  edit one: Relay,
  edit other: Relay,
  technician: Name,
  request: Request,
  now: MonotonicTime,
  is_online: fn(Party) -> Bool,
  is_online_in_other: fn(Party) -> Bool,
) -> ProofOnly<Bool> fails nothing {
  // Of the hubs, they only have to agree on which of the visited ones are online.
  claim result or any home: Name {
    (old one).is_visiting(technician, home)
      and is_online(:hub(home)) != is_online_in_other(:hub(home))
  }

  prove if look_alike(one, other, technician) and request is :send(sent) {
    one.visited_home_at(sent.destination.address, technician)
      == other.visited_home_at(sent.destination.address, technician)
  }

  from = Party.technician(technician)
  first = one.handle(from, request, now, is_online) catch reason {
    Outcome.answer(:refused(reason))
  }

  second = other.handle(from, request, now, is_online_in_other) catch reason {
    Outcome.answer(:refused(reason))
  }

  prove if request is :send(sent)
      and (old one).visited_home_at(sent.destination.address, technician) is none {
    first is :answer(:refused(:no_visit))
  }

  prove if request is :send(sent)
      and (old other).visited_home_at(sent.destination.address, technician) is none {
    second is :answer(:refused(:no_visit))
  }

  proof_only(not look_alike(old one, old other, technician) or first == second)
}

spec fn Relay.visited_home_at(self, stand_in: Address, technician: Name) -> Name? {
  home = try @homes_by_block.get(try stand_ins.block_of(stand_in))
  if @is_visiting(technician, home) { home } else { none }
}
