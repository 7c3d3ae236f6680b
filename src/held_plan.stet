// A connection's plan, from PLAN until it ends, with the memory that's counted for it.
import cores
import tasks
import ./memory { Room }
import ./plan { Plan }
import ./refusal { Refusal, could_not_search }
import ./screens { PlanPages }
import ./state { database }
import ./storm_by_storm { StormByStorm }
import ./units { Name }

pub type HeldPlan {
  pub readonly plan: Plan,
  room: Room,
  pages: PlanPages?,  // until the reply to PLAN has been sent
}

// Plans the season's open storms.
pub fn HeldPlan.new(season: Name) -> HeldPlan {
  room = Room.for_search(season)

  // There's no telling what a search will take, so running out mustn't end the connection.
  (plan, pages) = tasks.isolated(() => work_out(season)) catch tasks.StopReport(stop) {
    match stop.reason {
      :memory => fail memory.no_room_for_plan()
      :canceled | :shutdown => fail could_not_search()
      :panic | :cpu => panic("PLAN was stopped")
    }
  }

  HeldPlan { plan, room: room.for_reply(), pages }
}

// The long steps run on other cores, so that they hold up no other analyst.
fn work_out(season: Name) -> (Plan, PlanPages) {
  basis = database.state().season_basis(season)
  if basis.storms.is_empty() { fail Refusal(:missing, "season {season} has no open storm") }

  one_by_one = storm_by_storm.work_out(basis) else fail could_not_search()
  plan = improve_on(season, one_by_one) else fail could_not_search()
  pages = cores.compute(() => PlanPages(plan)) else fail could_not_search()
  (plan, pages)
}

// This is a function of its own for the sake of its claim. Without that, the proof of
// `Session.make_plan` can't follow the plan back from the other core.
fn improve_on(season: Name, one_by_one: StormByStorm) -> Plan? {
  claim if succeeds and result is some(made) {
    made.season == season and made.basis == one_by_one.basis
  }

  cores.compute(() => Plan(season, one_by_one))
}

// Returns the next part of the reply to PLAN, or none if there's no more to send.
pub fn HeldPlan.next_page(edit self) -> Text? {
  edit pages = @pages else return none
  page = pages.next_page(@plan)
  if page is none {
    @pages = none
    @room = Room.for_keeping(@plan)
  }

  page
}
