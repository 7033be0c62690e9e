// The account of the rain that the page shows, in whole millimeters over the whole plain.
import ./water { Water, millimeter }

// The surface and the soil are below 0 if they hold less than when the account began.
pub data Ledger {
  rained: Size,
  surface: Int,
  soil: Int,
  used: Size,
  evaporated: Size,
  gone_downhill: Size,
}

// Where all the rain was at one moment. It's kept in the water's own units, since the difference of
// two rounded figures could be nearly two millimeters out.
pub type Totals {
  pub readonly rained: Size = 0,
  surface: Size = 0,
  soil: Size = 0,
  used: Size = 0,
  evaporated: Size = 0,
  gone_downhill: Size = 0,
}
  claim @rained == @surface + @soil + @used + @evaporated + @gone_downhill

pub const before_any_rain = Totals {}

pub fn totals_of(water: Water) -> Totals {
  claim result.rained == water.rained and result.used == water.used
  claim result.surface == water.surface.sum() and result.soil == water.soil.sum()
  claim result.evaporated == water.evaporated and result.gone_downhill == water.gone_downhill

  Totals {
    rained: water.rained,
    surface: water.surface.sum(),
    soil: water.soil.sum(),
    used: water.used,
    evaporated: water.evaporated,
    gone_downhill: water.gone_downhill,
  }
}

// Five figures that were each rounded wouldn't add up to the total. So it's their running totals
// that are rounded, and each figure is the step from one of those to the next.
pub fn of(water: Water, since: Totals = before_any_rain) -> Ledger {
  require water.soil.size > 0
  spec scale = water.soil.size * millimeter

  claim result.rained == (water.rained - since.rained) / scale
  claim result.rained
    == result.surface + result.soil + result.used + result.evaporated + result.gone_downhill
  claim is_rounded(result.surface, water.surface.sum() - since.surface, scale)
  claim is_rounded(result.soil, water.soil.sum() - since.soil, scale)
  claim is_rounded(result.used, water.used - since.used, scale)
  claim is_rounded(result.evaporated, water.evaporated - since.evaporated, scale)
  claim is_rounded(result.gone_downhill, water.gone_downhill - since.gone_downhill, scale)

  units = water.soil.size * millimeter
  rained = water.rained - since.rained
  to_surface = water.surface.sum() - since.surface
  to_soil = to_surface + water.soil.sum() - since.soil
  to_used = to_soil + water.used - since.used
  to_evaporated = to_used + water.evaporated - since.evaporated
  Ledger {
    rained: rained.floor_div(units),
    surface: to_surface.floor_div(units),
    soil: to_soil.floor_div(units) - to_surface.floor_div(units),
    used: to_used.floor_div(units) - to_soil.floor_div(units),
    evaporated: to_evaporated.floor_div(units) - to_used.floor_div(units),
    gone_downhill: rained.floor_div(units) - to_evaporated.floor_div(units),
  }
}

// Whether a figure is less than a millimeter from the true amount.
spec fn is_rounded(figure: Int, amount: Int, scale: Int) -> Bool {
  (figure - 1) * scale < amount < (figure + 1) * scale
}
