// Passes a season's open storms through the layers, each from the cover that the earlier ones left.
import ./cover { Cover }
import ./settlement { Basis, Preview, Settlement }
import ./units { Loss, Name, WindowHours }
import ./windows { Windows }

pub data Storm { name: Name, losses: List<Loss> }

// All that a plan's figures depend on, apart from its windows. The storms are paid in this order.
pub data SeasonBasis { window_hours: WindowHours, cover: Cover, storms: List<Storm> }

// The basis of the storm with this turn, if it's paid from this cover.
pub fn SeasonBasis.basis(self, turn: Size, cover: Cover) -> Basis {
  require turn < @storms.size

  Basis { window_hours: @window_hours, cover, losses: @storms[turn].losses }
}

pub data SeasonPreview { settlements: List<Settlement>, cover_after: Cover }

// There's a choice of windows for each storm.
pub fn SeasonBasis.preview(self, choices: [Windows]) -> SeasonPreview {
  require choices.size == @storms.size

  var cover = @cover, settlements = List<Settlement>()
  for turn, windows in choices {
    Preview { settlement, cover_after } = @basis(turn, cover).preview(windows)
    settlements.push(settlement)
    cover = cover_after
  }

  SeasonPreview { settlements, cover_after: cover }
}
