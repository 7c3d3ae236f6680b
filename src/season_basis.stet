// Passes a season's open storms through the layers, each from the cover that the earlier ones left.
import ./contract
import ./cover { Cover }
import ./settlement { Basis, Preview, Settlement }
import ./units { Hour, Loss, Money, Name, WindowHours }
import ./windows { Windows }

pub data Storm { name: Name, losses: List<Loss> }

// All that a plan's figures depend on, apart from its windows. The storms are paid in this order.
pub data SeasonBasis { window_hours: WindowHours, cover: Cover, storms: List<Storm> }

// The basis of the storm with this turn, if it's paid from this cover.
pub fn SeasonBasis.basis(self, turn: Size, cover: Cover) -> Basis {
  require turn < @storms.size
  claim result == contract.storm_basis(self, turn, cover)

  Basis { window_hours: @window_hours, cover, losses: @storms[turn].losses }
}

pub spec fn starts_of(choices: [Windows]) -> [List<Hour>] { choices.map(windows => windows.starts) }

pub data SeasonPreview {
  settlements: List<Settlement>,
  recovered: Money,
  retained: Money,
  cover_after: Cover,
  covers: ProofOnly<List<Cover>>,  // at each turn, and at the end
}

// There's a choice of windows for each storm.
pub fn SeasonBasis.preview(self, choices: [Windows]) -> SeasonPreview {
  require choices.size == @storms.size

  // Every figure is the one that trying and confirming each storm in turn would give.
  spec starts = starts_of(choices)
  claim result.settlements.size == @storms.size
  claim contract.are_settled_in_turn(self, starts, result.settlements, result.covers)
  claim result.covers[@storms.size] == result.cover_after
    and result.cover_after.has_terms_of(@cover)

  // The two totals that an analyst is shown.
  claim result.recovered.units == contract.season_recovery(self, starts)
  claim result.recovered.units + result.retained.units == contract.season_loss(self)

  var cover = @cover, settlements = List<Settlement>(), recovered = Money(0), retained = Money(0)
  spec var covers: List<Cover> = [cover]
  for turn, windows in choices {
    invariant settlements.size == turn and covers.size == turn + 1 and covers[turn] == cover

    // The storms so far are settled as the contract says, and the cover has paid for just those.
    invariant contract.are_settled_in_turn(self, starts, settlements, covers)
    invariant has_paid_for(self, starts, turn, cover)
    invariant recovered.units == cover.total_paid().units - @cover.total_paid().units
    invariant recovered.units + retained.units
      == @storms[..turn].sum(storm => storm.losses.sum(loss => loss.amount.units))

    basis = @basis(turn, cover)
    Preview { settlement, cover_after } = basis.preview(windows)
    proof contract.payments_add_up(basis, windows.starts, cover_after)
    proof pays_for_one_more(self, starts, turn, cover, cover_after)
    recovered += settlement.recovered()
    retained += settlement.retained()
    settlements.push(settlement)
    spec covers = covers + [cover_after]
    cover = cover_after
  }

  proof season_payments_add_up(self, starts, cover)
  SeasonPreview { settlements, recovered, retained, cover_after: cover, covers: proof_only(covers) }
}

// Whether this is the cover once the first `count` storms have been paid.
spec fn has_paid_for(season: SeasonBasis, choices: [List<Hour>], count: Int, cover: Cover) -> Bool {
  cover.has_terms_of(season.cover) and every i, layer in season.cover.layers {
    cover.layers[i].paid.units
      == layer.paid.units + contract.season_payment(season, layer, choices, count)
  }
}

proof fn pays_for_one_more(
  season: SeasonBasis,
  choices: [List<Hour>],
  turn: Int,
  before: Cover,
  after: Cover,
) {
  require 0 <= turn < choices.size, has_paid_for(season, choices, turn, before)
  require contract.is_cover_after(contract.storm_basis(season, turn, before), choices[turn], after)
  claim has_paid_for(season, choices, turn + 1, after)
}

proof fn season_payments_add_up(season: SeasonBasis, choices: [List<Hour>], after: Cover) {
  require has_paid_for(season, choices, season.storms.size, after)
  claim after.total_paid().units
    == season.cover.total_paid().units + contract.season_recovery(season, choices)
}
