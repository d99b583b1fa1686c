// One house, and who may reach it.
import ./parties { Name }
import ./refusal { Refusal }
import ./stand_ins { Block }

pub const max_visitors = 8

pub type House { pub readonly block: Block, pub readonly visitors: List<Name> = [] }

pub fn House.new(take block: Block) -> House { House { block } }

// Opening a visit that's open, or ending one that isn't, does nothing, so either can be repeated.
pub fn House.open_visit(edit self, technician: Name) fails Refusal {
  if @visitors.has(technician) { return }
  if @visitors.size >= max_visitors { fail :too_many_visits }
  @visitors.push(technician)
}

pub fn House.end_visit(edit self, technician: Name) {
  @visitors.retain(visitor => visitor != technician)
}
