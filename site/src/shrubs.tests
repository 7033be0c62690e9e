import test_tabs
import ./helpers { color_of, every_place_where, look, open_page }

test "shrubs stand dark against the grass where it's thickest" with test_tabs {
  set_time_limit(15m)
  tab = open_page()
  look(tab)

  // A shrub's far side from the sun is darker than any tuft.
  thickest = every_place_where(here => here.grass > 5.5)
  standing = new()
    .items()
    .filter(shrub => shrub.luck < 0.3 and thickest.any(at => (at - shrub.at).length() < 0.6))
  far_sides = standing.map(shrub => color_of(tab, shrub.at + shadow_direction * 0.4))
  expect standing.size >= 10
  expect far_sides.count(color => color.r < color.g < 115) * 10 >= standing.size * 8
}
