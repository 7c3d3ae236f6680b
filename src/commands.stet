// Carries out each command. A change is answered only once it's on disk.
part of session

// The commands that change what's saved. SUBMIT does that later, at END.
spec fn is_change(command: Command) -> Bool {
  command is :new_season(_, _)
    | :drop_season(_)
    | :add_layer(_)
    | :remove_layer(_)
    | :add_loss(_)
    | :spread(_)
    | :remove_loss(_)
    | :confirm(_, _)
    | :book(_)
}

fn Session.run(edit self, command: Command) -> Reply {
  // Trying windows changes nothing, and nor does any other look at a season.
  claim if not is_change(command) { saved_state.Database.change never called }
  claim if succeeds and is_change(command) { saved_state.Database.change returned _ }

  // A CONFIRM that names a storm never books another, and after a typo it has to name one.
  claim before State.confirm(_, _, booked, _, _) {
    command is :confirm(_, named) and (named == booked or (named is none and not old @has_mistyped))
  }

  text = match command {
    :new_season(name, window_hours) => {
      change(state => state.add_season(name, window_hours))
      @use_season(name)
    }
    :use_season(name) => @use_season(name)
    :list_seasons => screens.seasons(database.state().seasons.all().to_list())
    :drop_season(name) => {
      memory.with_room_to_drop(() => change(state => state.drop_season(name)))
      if @season == name {
        @season = none
        @study = none
      }

      screens.ok("dropped season {name}")
    }
    :add_layer(layer) => {
      season = @current_season()
      change(state => state.add_layer(season, layer))
      screens.layer_added(layer)
    }
    :remove_layer(name) => {
      season = @current_season()
      change(state => state.remove_layer(season, name))
      screens.ok("removed layer {name}")
    }
    :show_cover => screens.cover(database.state().season(@current_season()).cover)
    :add_loss(entry) => {
      season = @current_season()
      is_new = change(state => state.add_loss(season, entry))
      screens.ok("{if is_new { "entered" } else { "already had" }} loss {entry.reference}")
    }
    :submit => {
      @batch = Batch()
      return :nothing
    }
    :spread(spread) => @enter_spread(spread)
    :remove_loss(reference) => {
      season = @current_season()
      change(state => state.remove_loss(season, reference))
      screens.ok("removed loss {reference}")
    }
    :list_storms => screens.storms(database.state().storms(@current_season()))
    :list_losses(storm) => screens.losses(database.state().entries(@current_season(), storm))
    :enter_event(storm) => @enter_event(storm)
    :try_starts(starts) => {
      edit study = @study else fail not_in_event_mode()
      choice = study.try_starts(starts)
      screens.tried(@current_study(), choice, @is_stale())
    }
    :scan => screens.chart(scan.stretches(@current_study().basis), @is_stale())
    :list_choices => screens.choices(@current_study(), @is_stale())
    :confirm(number, storm) => @confirm(number, storm)
    :leave_event => {
      left = @study.take() else fail not_in_event_mode()
      screens.ok("left {left.storm} as it was")
    }
    :plan => {
      @make_plan()
      return :in_pages
    }
    :book(season) => @book(season)
    :report(storm) => {
      state = database.state()
      season = @current_season()
      screens.report(storm, state.season(season), state.settlement(season, storm))
    }
    :help => screens.help()
    :quit => {
      @is_over = true
      screens.ok("goodbye")
    }
  }

  :whole(text)
}

fn Session.current_season(self) -> Name {
  @season else fail Refusal(:missing, "choose a season first, with NEW or USE")
}

fn Session.current_study(self) -> read Study { @study else fail not_in_event_mode() }

fn Session.is_stale(self) -> Bool {
  study = @current_study()
  database.state().is_stale(@current_season(), study.storm, study.basis)
}

fn not_in_event_mode() -> Refusal { Refusal(:missing, "choose a storm first, with EVENT") }

fn Session.use_season(edit self, name: Name) -> Text {
  season = database.state().season(name)
  @season = name
  screens.season_in_use(name, season)
}

fn Session.submit(self, take finished: Batch) -> Text {
  claim if succeeds { saved_state.Database.change returned _ }

  season = @current_season()
  entries = finished.finish()
  added = memory.with_room_for_batch(finished.room, allowance => {
    change_within(allowance, state => {
      state.add_losses(season, entries) catch RefusedLoss(refused) {
        fail refused.refusal.in_row(refused.index + 1)
      }
    })
  })

  screens.losses_entered(added, entries.size)
}

fn Session.enter_spread(self, spread: Spread) -> Text {
  // All of its losses are entered, in the season in use, by a single change.
  claim before State.add_losses(_, season, entries) {
    season == @season and entries == spread.entries()
  }

  claim before State.add_spread(_, season, entered) { season == @season and entered == spread }
  claim if succeeds { State.add_spread returned _ and State.add_losses returned _ }
  claim saved_state.Database.change.calls.size <= 1

  season = @current_season()
  added = memory.with_room_for_spread(allowance => {
    change_within(allowance, state => state.add_spread(season, spread))
  })

  screens.losses_entered(added, spread.last - spread.first + 1)
}

fn Session.enter_event(edit self, storm: Name) -> Text {
  claim if succeeds {
    @study is some(study)
      and study.storm == storm
      and any State.basis(_, season, named) returned basis {
        season == @season and named == storm and basis == study.basis
      }
  }

  basis = database.state().basis(@current_season(), storm)
  found = cores.compute(() => storm_search.find_best(basis)) else fail could_not_search()
  @study = Study(storm, basis, found)
  screens.best(@current_study())
}

fn Session.confirm(edit self, number: Int, named: Name?) -> Text {
  // It's the choice with that number that's booked, on the basis that event mode began with.
  claim before State.confirm(_, season, storm, shown, windows) {
    season == old @season
      and old @study is some(study)
      and storm == study.storm
      and (named == storm or (named is none and not old @has_mistyped))
      and shown == study.basis
      and study.choices.any(choice => choice.number == number and choice.windows == windows)
  }

  claim if succeeds { State.confirm returned _ }
  claim if fails { identical(@study, old @study) }

  season = @current_season()
  study = @current_study()
  if named is some(storm) and storm != study.storm {
    fail Refusal(:missing, "event mode is on {study.storm}, and not on {storm}")
  }

  // The mistyped command may have been meant to switch storms.
  if named is none and @has_mistyped {
    fail Refusal(
      :usage,
      "CONFIRM choice storm, since a command was mistyped in event mode on {study.storm}",
    )
  }

  choice = study.choice(number)
  change(state => state.confirm(season, study.storm, study.basis, choice.windows))
  reply = screens.confirmed(study.storm, choice)
  @study = none
  reply
}

fn Session.make_plan(edit self) {
  claim if succeeds {
    @held_plan is some(held)
      and held.plan.season == @season
      and any State.season_basis(_, named) returned basis {
        named == held.plan.season and basis == held.plan.basis
      }
  }

  @held_plan = HeldPlan(@current_season())
}

fn Session.book(edit self, season: Name) -> Text {
  // It's the plan that was shown that's booked, and only in the season that's named.
  claim before State.book(_, booked) {
    old @held_plan is some(held) and held.plan == booked and booked.season == season
  }

  claim if succeeds { State.book returned _ and @held_plan is none }
  claim if fails { identical(@held_plan, old @held_plan) }

  held = @held_plan else fail Refusal(:missing, "make a plan first, with PLAN")
  plan = held.plan
  if season != plan.season {
    fail Refusal(:missing, "the plan is for {plan.season}, and not for {season}")
  }

  change(state => state.book(plan))
  reply = screens.booked(plan)
  @held_plan = none
  reply
}

// Runs `apply` on a draft of the state, and saves all of its edits or none.
fn change<T: Copy + Owned>(apply: pure fn(edit State) -> T fails Refusal uses nothing) -> T {
  change_within(memory.usual_allowance(), apply)
}

fn change_within<T: Copy + Owned>(
  allowance: memory.Allowance,
  apply: pure fn(edit State) -> T fails Refusal uses nothing,
) -> T {
  database.change(rules.no_caller(), (state, _) => {
    rows_before = state.row_count()
    answer = apply(edit state)
    allowance.check(rows_added: state.row_count() - rows_before)
    answer
  })
}
