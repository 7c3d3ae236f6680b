// The store would go on adding rows until there was too little memory left to remove them. So the
// server keeps a reserve that's enough to DROP any one season, and refuses as `full` any change or
// PLAN that would take it.
//
// The server's own measure of its room leaves out what connections hold. So these are counted here:
// - the rows of each batch that's arriving
// - each plan, from the start of its search until it ends
// - how many of those searches are running, since there's no telling what one will take
//
// A count is no use if several commands rely on it at once. So those that take much memory do so in
// turn, and the others wait for whichever has the turn:
// - A batch or a SPREAD has it while it's saved, which takes several times the memory of its rows.
// - A batch that's arriving needs it for each block of rows, so it can't grow far during a save.
// - A PLAN needs it to begin.
// - A DROP has it until it's done, and first waits for any searches that could take its reserve.
import semaphore
import tasks
import server/config
import ./plan { Plan }
import ./refusal { Refusal }
import ./state { database, max_losses_per_season }
import ./units { Name }

// ## What's counted

// These were measured with the longest names and the most layers, and then rounded up.
const bytes_to_hold_a_row = 200
const bytes_to_plan_a_loss = 400  // until the reply has been sent
const bytes_to_keep_a_storm = 160
const bytes_to_keep_a_loss = 24
const most_bytes_to_search = 128 << 20
const bytes_to_drop_a_loss = 2 << 10  // It's 1.4 KB where each loss is a confirmed storm.

data Usage { batch_bytes: Int = 0, plan_bytes: Int = 0, searches: Int = 0 }

fn Usage.add(edit self, more: Usage) {
  @batch_bytes += more.batch_bytes
  @plan_bytes += more.plan_bytes
  @searches += more.searches
}

fn Usage.remove(edit self, less: Usage) {
  @batch_bytes -= less.batch_bytes
  @plan_bytes -= less.plan_bytes
  @searches -= less.searches
}

fn Usage.total(self) -> Usage { self }

// What all the connections are using together.
shared port Tally = Usage { add, remove, total }

default Tally = Usage {}

// The memory of one batch or one plan, which is in the tally for as long as this is kept.
pub unique type Room { usage: Usage } cleanup Tally.remove(usage)

fn Room.new(usage: Usage) -> Room {
  Tally.add(usage)
  Room { usage }
}

// ## The reserve

fn reserve() -> Int {
  min(database.state().total_loss_count(), max_losses_per_season) * bytes_to_drop_a_loss
}

// DROP leaves over a quarter of the reserve spare, which is enough to plan any one season. So a
// full server can still plan, and only what plans take beyond that competes with new losses.
fn plan_bytes_beyond_spare() -> Int { max(Tally.total().plan_bytes - reserve() / 4, 0) }

// Whether this many more bytes would fit, beside the reserve and the plans.
fn has_room_for(bytes: Int) -> Bool {
  config.has_memory_for_growth(reserve() + plan_bytes_beyond_spare() + bytes)
}

// ## Taking turns

pub shared port Turn = semaphore.Semaphore

fn in_turn<T: Owned, E>(work: fn() -> T fails E) -> T {
  semaphore.with_permit(Turn, work) catch tasks.CancelReason(_) { fail canceled() }
}

fn canceled() -> Refusal { Refusal(:busy, "the command was canceled, so send it again") }

// ## Changes

// Whether a change may add rows. That's decided beforehand, since a change can't call a port.
pub type Allowance { has_room: Bool }

pub fn Allowance.check(self, rows_added: Int) {
  if rows_added > 0 and not @has_room {
    fail Refusal(:full, "the server is short of memory, so DROP a season first")
  }
}

// Most changes don't take a turn, and leave no room for the batches that are arriving.
pub fn usual_allowance() -> Allowance { Allowance { has_room: has_room_for(0) } }

// A batch leaves room for the other batches, but not for its `own` rows.
pub fn with_room_for_batch<T: Owned, E>(own: Room, save: fn(Allowance) -> T fails E) -> T {
  in_turn(() => save(Allowance { has_room: has_room_for(other_batch_bytes(own)) }))
}

fn other_batch_bytes(own: Room) -> Int { Tally.total().batch_bytes - own.usage.batch_bytes }

// A SPREAD leaves room for all the batches.
pub fn with_room_for_spread<T: Owned, E>(save: fn(Allowance) -> T fails E) -> T {
  in_turn(() => save(Allowance { has_room: has_room_for(Tally.total().batch_bytes) }))
}

// Most searches take little memory, but DROP has to allow for the worst.
pub fn with_room_to_drop<E>(drop: fn() fails E) {
  in_turn(() => {
    while Tally.total().searches > 0
        and not has_room_for(Tally.total().searches * most_bytes_to_search) {
      if tasks.sleep(10ms) is not :woke { fail canceled() }
    }

    drop()
  })
}

// ## Batches

const rows_in_block = 1_000

pub fn Room.for_batch() -> Room { Room(Usage {}) }

// Call this after each of a batch's rows, with how many it now has.
pub fn Room.count_rows(edit self, rows: Int) {
  if rows % rows_in_block != 0 { return }

  in_turn(() => {})
  self = Room(Usage { batch_bytes: rows * bytes_to_hold_a_row })
}

// ## Plans
// A plan has each of these three rooms, one after another.

// It's refused if it would take some of the reserve.
pub fn Room.for_search(season: Name) -> Room {
  room = in_turn(() => {
    plan_bytes = database.state().loss_count(season) * bytes_to_plan_a_loss
    Room(Usage { plan_bytes, searches: 1 })
  })

  if plan_bytes_beyond_spare() > 0 and not has_room_for(Tally.total().batch_bytes) {
    fail no_room_for_plan()
  }

  room
}

// This has the same bytes as the search's room, but no DROP waits for it.
pub fn Room.for_reply(take self) -> Room { Room(Usage { plan_bytes: @usage.plan_bytes }) }

// This is for the plan alone, once its reply has been sent.
pub fn Room.for_keeping(plan: Plan) -> Room {
  storms = plan.basis.storms
  plan_bytes = storms.sum(storm => bytes_to_keep_a_storm + storm.losses.size * bytes_to_keep_a_loss)
  Room(Usage { plan_bytes })
}

pub fn no_room_for_plan() -> Refusal {
  Refusal(:full, "the server is short of memory for a plan, so DROP a season or end another plan")
}
