// The server's own measure of its room leaves out the plans that connections are holding or working
// out. So those are counted here, and kept out of the memory that it takes to drop a season.
import tasks
import server/config
import ./batch_memory
import ./plan { Plan }
import ./refusal { Refusal }
import ./state { database }
import ./units { Name }

// These were measured with the longest names and the most layers.
const bytes_to_plan_a_loss = 400  // until the reply has been sent
const bytes_to_keep_a_storm = 160
const bytes_to_keep_a_loss = 24
const most_bytes_to_search = 128 << 20

type Tally { bytes: Int = 0, searches: Int = 0 }

fn Tally.add(edit self, bytes: Int, searches: Int) {
  @bytes += bytes
  @searches += searches
}

fn Tally.total_bytes(self) -> Int { @bytes }

fn Tally.search_count(self) -> Int { @searches }

shared port Plans = Tally { add, total_bytes, search_count }

default Plans = Tally {}

// One plan's memory, which is counted for as long as this is kept.
pub unique type Room { bytes: Int, searches: Int } cleanup Plans.add(-bytes, -searches)

fn Room.new(bytes: Int, searches: Int = 0) -> Room {
  Plans.add(bytes, searches)
  Room { bytes, searches }
}

// Room to work out a plan. It's refused if that would leave too little to drop a season.
pub fn Room.to_search(season: Name) -> Room {
  room = batch_memory.in_turn(() => {
    Room(database.state().loss_count(season) * bytes_to_plan_a_loss, searches: 1)
  })

  if bytes_beyond_spare() > 0 and not has_room_for(batch_memory.bytes_besides([])) {
    fail no_room()
  }

  room
}

// Each of these is the smaller room that the plan needs next.
pub fn Room.to_reply(take self) -> Room { Room(@bytes) }

pub fn Room.to_keep(plan: Plan) -> Room {
  storms = plan.basis.storms
  Room(storms.sum(storm => bytes_to_keep_a_storm + storm.losses.size * bytes_to_keep_a_loss))
}

pub fn no_room() -> Refusal {
  Refusal(:full, "the server is short of memory for a plan, so DROP a season or end another plan")
}

// DROP leaves over a quarter of what's kept for it spare, which is enough to plan any one season.
// So a full server can still plan, and only what plans take beyond that competes with new losses.
fn bytes_beyond_spare() -> Int {
  max(Plans.total_bytes() - database.state().memory_to_drop_a_season() / 4, 0)
}

// Whether this many more bytes would fit, beside the plans and a DROP.
pub fn has_room_for(bytes: Int) -> Bool {
  config.has_memory_for_growth(
    database.state().memory_to_drop_a_season() + bytes_beyond_spare() + bytes
  )
}

// Most searches take little memory, but there's no telling which. So if those that are running
// could take a DROP's room, it waits for them, and no more begin until it's done.
pub fn with_room_to_drop<E>(drop: fn() fails E) {
  batch_memory.in_turn(() => {
    while Plans.search_count() > 0
        and not has_room_for(Plans.search_count() * most_bytes_to_search) {
      if tasks.sleep(10ms) is not :woke { fail batch_memory.canceled() }
    }

    drop()
  })
}
