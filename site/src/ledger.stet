// The account of the rain that the page shows, in whole millimeters over the whole plain.
import ./water { Water, millimeter }

pub data Ledger {
  rained: Size,
  surface: Size,
  soil: Size,
  used: Size,
  evaporated: Size,
  gone_downhill: Size,
}

// Five figures that were each rounded wouldn't add up to the total. So it's their running totals
// that are rounded, and each figure is the step from one of those to the next.
pub fn of(water: Water) -> Ledger {
  require water.soil.size > 0
  spec scale = water.soil.size * millimeter

  claim result.rained == water.rained / scale
  claim result.rained
    == result.surface + result.soil + result.used + result.evaporated + result.gone_downhill
  claim is_rounded(result.surface, water.surface.sum(), scale)
  claim is_rounded(result.soil, water.soil.sum(), scale)
  claim is_rounded(result.used, water.used, scale)
  claim is_rounded(result.evaporated, water.evaporated, scale)
  claim is_rounded(result.gone_downhill, water.gone_downhill, scale)

  units = water.soil.size * millimeter
  to_surface = water.surface.sum()
  to_soil = to_surface + water.soil.sum()
  to_used = to_soil + water.used
  to_evaporated = to_used + water.evaporated
  Ledger {
    rained: water.rained / units,
    surface: to_surface / units,
    soil: to_soil / units - to_surface / units,
    used: to_used / units - to_soil / units,
    evaporated: to_evaporated / units - to_used / units,
    gone_downhill: water.rained / units - to_evaporated / units,
  }
}

// Whether a figure is less than a millimeter from the true amount.
spec fn is_rounded(figure: Int, amount: Int, scale: Int) -> Bool {
  (figure - 1) * scale < amount < (figure + 1) * scale
}
