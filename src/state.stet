// What's saved, which is only the stand-in addresses.
import server/saved_state
import server/store
import ./parties { Name }
import ./stand_ins { Block, BlockNumber, Serial }

data BlockIndexes { number: store.Index<Int> }

BlockIndexes is store.Indexes<Name, Block> {
  fn add_keys(edit self, _home: Name, block: Block) { @number.add_unique(block.number) }
}

pub type State { blocks: store.Table<Name, Block, store.InMemory, BlockIndexes> = store.Table() }

pub State is store.Tables

pub const database = saved_state.Database<State>.new()

pub State is saved_state.Stored {
  fn rules(before: State, after: State, edit tx: saved_state.Tx) {
    only_added = after.blocks.all_changes(before.blocks, (_, earlier, later) => {
      earlier is none or (earlier is some(was) and later is some(now) and now.extends(was))
    })

    kept_only_added = tx.keeps_rule("a stand-in is never changed or taken back", only_added)
    proved require kept_only_added
  }
}

pub data TooManyHomes {}

TooManyHomes is Shown {
  fn text(self) -> LogLine {
    "the stand-in range has room for {stand_ins.max_blocks} homes"
  }
}

// Returns each home's block, and gives a new home the next one.
pub fn State.blocks_for(edit self, homes: [Name]) -> Map<Name, Block> fails TooManyHomes {
  for home in homes {
    invariant every known: Name {
      (old @blocks).row(known) is none or identical(@blocks.row(known), (old @blocks).row(known))
    }

    if @blocks.has(home) { continue }
    number = BlockNumber.of(@blocks.size() + 1) else fail TooManyHomes {}
    @blocks.insert(home, Block(number))
  }

  Map.of(homes, home => (home, @block(home)))
}

// Returns the home's block, with stand-ins for as many of these devices as fit.
pub fn State.assign(edit self, home: Name, serials: [Serial]) -> Block {
  var block = @block(home)
  block.assign(serials)
  @blocks.put(home, block)
  block
}

fn State.block(self, home: Name) -> Block {
  @blocks.get(home) else panic("every home is given a block at startup")
}
