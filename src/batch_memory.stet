// Saving a batch takes several times the memory of its rows, and the server's own measure of its
// room leaves out the batches that other connections are holding. So those are counted here, and
// while one batch is being saved, no other is saved or grows by more than a block of rows. DROP and
// the start of a PLAN take the same turns, as plan_memory.stet explains.
import semaphore
import tasks
import ./refusal { Refusal }

pub shared port Turn = semaphore.Semaphore

pub fn in_turn<T: Owned, E>(work: fn() -> T fails E) -> T {
  semaphore.with_permit(Turn, work) catch tasks.CancelReason(_) { fail canceled() }
}

pub fn canceled() -> Refusal { Refusal(:busy, "the command was canceled, so send it again") }

pub const rows_in_block = 1_000

// A row takes about 170 bytes, with the longest names.
const bytes_in_block = rows_in_block * 200

type Tally { blocks: Int = 0 }

fn Tally.add(edit self, blocks: Int) { @blocks += blocks }

fn Tally.count(self) -> Int { @blocks }

shared port Blocks = Tally { add, count }

default Blocks = Tally {}

// A block of rows, which is counted for as long as this is kept.
pub unique type Block {} cleanup Blocks.add(-1)

pub fn Block.new() -> Block {
  in_turn(() => {})
  Blocks.add(1)
  Block {}
}

// The memory in all the blocks but these.
pub fn bytes_besides(own: [Block]) -> Int { (Blocks.count() - own.size) * bytes_in_block }
