// Starting and dropping seasons, and changing their layers.
part of state

// ## Seasons

pub fn State.season(self, name: Name) -> Season {
  @seasons.get(name) else fail Refusal(:missing, "there's no season {name}")
}

fn State.check_season_exists(self, name: Name) { _ = @season(name) }

pub fn State.add_season(edit self, name: Name, window_hours: WindowHours) {
  if @seasons.has(name) { fail Refusal(:exists, "there's already a season {name}") }
  if @seasons.size() >= max_seasons { fail Refusal(:full, "there can be {max_seasons} seasons") }
  @seasons.insert(name, Season { window_hours, cover: Cover() })
}

pub fn State.drop_season(edit self, name: Name) {
  @check_season_exists(name)
  @seasons.remove(name)
  _ = @losses.remove_range(:under(name))
  _ = @confirmed.remove_range(:under(name))
}

// ## Layers

fn State.check_layers_can_change(self, season: Name) {
  if @confirmed.count_under(season) > 0 {
    fail Refusal(:final, "the layers can't change once a storm has been confirmed")
  }
}

pub fn State.add_layer(edit self, season_name: Name, layer: Layer) {
  var season = @season(season_name)
  @check_layers_can_change(season_name)
  season.cover.add_layer(layer)
  @seasons.put(season_name, season)
}

pub fn State.remove_layer(edit self, season_name: Name, name: Name) {
  var season = @season(season_name)
  @check_layers_can_change(season_name)
  season.cover.remove_layer(name)
  @seasons.put(season_name, season)
}
