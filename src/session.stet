// Carries out one analyst's commands. A change is answered only once it's on disk.
import server/rules
import ./protocol { Command, Verb }
import ./refusal { Refusal }
import ./screens
import ./state { State, database }
import ./units { Name }

pub type Session { season: Name? = none, pub readonly has_quit: Bool = false }

pub fn Session.new() -> Session { Session {} }

// Returns the reply.
pub fn Session.respond(edit self, verb: Verb, arguments: [Str]) -> Text {
  // This comes first, so that if a script fails to switch seasons, its later lines don't change
  // the one that it meant to leave.
  if verb is :new | :use { @season = none }
  @run(protocol.parse_command(verb, arguments))
}

fn Session.run(edit self, command: Command) -> Text {
  match command {
    :new_season(name, window_hours) => {
      change(state => state.add_season(name, window_hours))
      @use_season(name)
    }
    :use_season(name) => @use_season(name)
    :list_seasons => screens.seasons(database.state().seasons.all().to_list())
    :add_layer(layer) => {
      season = @current_season()
      change(state => state.add_layer(season, layer))
      screens.layer_added(layer)
    }
    :remove_layer(name) => {
      season = @current_season()
      change(state => state.remove_layer(season, name))
      screens.ok("removed layer {name}")
    }
    :show_cover => screens.cover(database.state().season(@current_season()).cover)
    :add_loss(entry) => {
      season = @current_season()
      is_new = change(state => state.add_loss(season, entry))
      screens.ok("{if is_new { "entered" } else { "already had" }} loss {entry.reference}")
    }
    :remove_loss(reference) => {
      season = @current_season()
      change(state => state.remove_loss(season, reference))
      screens.ok("removed loss {reference}")
    }
    :list_storms => screens.storms(database.state().storms(@current_season()))
    :list_losses(storm) => screens.losses(database.state().entries(@current_season(), storm))
    :help => screens.help()
    :quit => {
      @has_quit = true
      screens.ok("goodbye")
    }
  }
}

fn Session.current_season(self) -> Name {
  @season else fail Refusal(:missing, "choose a season first, with NEW or USE")
}

fn Session.use_season(edit self, name: Name) -> Text {
  season = database.state().season(name)
  @season = name
  screens.season_in_use(name, season)
}

// Runs `apply` on a draft of the state, and saves all of its edits or none.
fn change<T: Copy + Owned>(apply: pure fn(edit State) -> T fails Refusal uses nothing) -> T {
  database.change(rules.no_caller(), (state, _) => apply(edit state))
}
