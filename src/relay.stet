// Decides who may ask for what, and which house each request is about.
import ./house { House }
import ./messages { Notice, Request }
import ./parties { Name, Party }
import ./refusal { Refusal }
import ./stand_ins { Block }

pub type Relay { houses: Map<Name, House>, technicians: Set<Name> }

pub fn Relay.new(blocks: Map<Name, Block>, technicians: [Name]) -> Relay {
  var houses = Map<Name, House>()
  for home, block in blocks { houses[home] = House(block) }

  Relay { houses, technicians: Set.of(technicians) }
}

// A hub or a homeowner never names a house, so neither can act on any but their own.
pub fn Relay.handle(edit self, from: Party, request: Request) -> Notice fails Refusal {
  match (from, request) {
    (_, :ping) => :done
    (:homeowner(home), :open_visit(technician)) => {
      @check_is_known(technician)
      @house_to_edit(home).open_visit(technician)
      :done
    }
    (:homeowner(home), :end_visit(technician)) => {
      // A misspelled name mustn't be told that its visit has ended.
      @check_is_known(technician)
      @house_to_edit(home).end_visit(technician)
      :done
    }
    (:homeowner(home), :show_visitors) => :visitors(@house_to_edit(home).visitors)
    else => fail :wrong_role
  }
}

fn Relay.check_is_known(self, technician: Name) fails Refusal {
  if not @technicians.has(technician) { fail :unknown_technician }
}

fn Relay.house_to_edit(edit self, home: Name) -> edit House {
  edit found = @houses.get(home) else panic("every hub and homeowner has a house")
  found
}
