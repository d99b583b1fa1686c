// Each home has a block of stand-in addresses, which its devices take in the order that they're
// first seen. Nothing is ever taken back.
import server/store
import ./addresses { Address, first_stand_in }

const block_size = 1024
pub const max_serials = block_size - 2  // A block's first and last addresses aren't used.
pub const max_blocks = addresses.stand_in_count / block_size - 1  // Nor is block 0.

pub type BlockNumber = Int where 1 <= it <= max_blocks

// A serial number only has to be unique within its home.
pub type Serial = Text where is_serial(it)

fn is_serial(text: Str) -> Bool { 1 <= text.size <= 64 and text.bytes.all(c => c is ' '..='~') }

pub type Block { pub readonly number: BlockNumber, pub readonly serials: List<Serial> = [] }
  where serials.size <= max_serials
  // No device has two stand-ins.
  claim every i in 0..@serials.size {
    every j in 0..i { @serials[i] != @serials[j] }
  }

pub Block is store.Row

pub fn Block.new(number: BlockNumber) -> Block { Block { number } }

pub fn block_of(address: Address) -> BlockNumber? {
  if not addresses.is_in_stand_in_range(address) { return none }
  BlockNumber.of((address - first_stand_in) / block_size)
}

fn Block.first_address(self) -> Int { first_stand_in + @number * block_size + 1 }

pub fn Block.stand_in_of(self, serial: Serial) -> Address? {
  Address(@first_address() + try @serials.find(serial))
}

pub fn Block.serial_at(self, stand_in: Address) -> Serial? {
  @serials.get(stand_in - @first_address())
}

pub fn Block.is_full(self) -> Bool { @serials.size == max_serials }

pub fn Block.has_all(self, serials: [Serial]) -> Bool {
  serials.all(serial => @serials.has(serial))
}

// Gives a stand-in to each of these devices that has none, for as long as there's room.
pub fn Block.assign(edit self, serials: [Serial]) {
  claim @extends(old self)
  claim @is_full() or @has_all(serials)

  for serial in serials {
    if not @is_full() and not @serials.has(serial) { @serials.push(serial) }
  }
}

// Returns whether every stand-in in `earlier` means the same here.
pub fn Block.extends(self, earlier: Block) -> Bool {
  @number == earlier.number and @serials.first_items(earlier.serials.size) == earlier.serials
}

pub proof fn stand_ins_are_kept(earlier: Block, later: Block, serial: Serial) {
  require later.extends(earlier)

  claim if earlier.stand_in_of(serial) is some(stand_in) { later.stand_in_of(serial) == stand_in }
}
