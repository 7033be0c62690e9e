import random
import test_tabs { css, wait }
import ./aerial { Aerial }
import ./helpers { end_experiment, open_page, order, play_until }
import ./world { World }

test "the sliders and the patterns set the rain and the slope" with test_tabs {
  set_time_limit(8m)
  tab = open_page()
  expect tab.texts(css("output")) == ["640 mm a year", "1.5%"]

  tab.click("Spots")
  wait(50ms)
  expect tab.texts(css("output")) == ["380 mm a year", "level"]
  expect tab.value("Rainfall") == "380" and tab.attribute("Spots", "aria-pressed") == "true"

  tab.type("Slope", "100")
  wait(50ms)
  expect tab.texts(css("output")) == ["380 mm a year", "2.0%"]
  expect tab.attribute("Spots", "aria-pressed") == "false"

  for (label, rain, slope) in [
    ("Maze", 670, "level"), ("Gaps", 810, "level"), ("Bands", 640, "1.5%"),
  ] {
    tab.click(label)
    wait(50ms)
    expect tab.texts(css("output")) == ["{rain} mm a year", slope]
  }
}

test "each press of an arrow on a slider counts while the GPU is away" with test_tabs {
  set_time_limit(8m)
  tab = open_page(is_paused: true)
  tab.set_frame_rate(10)
  tab.type("Rainfall", "540")
  wait(100ms)
  tab.lose_gpu(missing_for: 3s)
  for slider in ["Rainfall", "Slope"] {
    for _ in 0..5 {
      wait(100ms)
      tab.press_in(slider, "left")
    }
  }

  wait(4s)
  expect not tab.is_visible(css(".notice"))
  expect tab.texts(css("output")) == ["490 mm a year", "1.0%"]
}

test "while the GPU is away a pattern shows at once, but the drought's button waits"
    with test_tabs {
  set_time_limit(8m)
  tab = open_page(is_paused: true)
  tab.set_frame_rate(10)
  tab.lose_gpu(missing_for: 3s)
  wait(200ms)
  tab.click("Spots")
  expect tab.texts(css("output")) == ["380 mm a year", "level"]
  expect tab.attribute("Spots", "aria-pressed") == "true"

  for _ in 0..2 {
    tab.click("Run a drought")
    wait(1s)
    expect tab.texts(css(".trace button")) == ["Run a drought"]
  }

  wait(2500ms)
  expect not tab.is_visible(css(".notice"))
  expect tab.texts(css(".trace button")) == ["The rain is on its way · Stop"]
}

table after_key(key: Str, steps: Int, most: Int) -> Int {
  "left" or "down" | _ | _ => max(steps - 1, 0)
  "right" or "up"  | _ | _ => min(steps + 1, most)
  "home"           | _ | _ => 0
  else                     => most
}

test "the sliders are where the keys and the patterns left them, whenever the world obeys"
    with test_tabs {
  set_time_limit(15m)
  tab = open_page(is_paused: true)
  tab.set_frame_rate(2)
  keys = ["left", "left", "down", "right", "right", "up", "home", "end"]
  var chance = random.new(5), rainfall = 640, slope = 75
  for round in 0..6 {
    if round % 2 == 1 { tab.lose_gpu(missing_for: 1s) }
    for _ in 0..15 {
      key = keys[chance.below(keys.size)]
      match chance.below(9) {
        0..=3 => {
          tab.press_in("Rainfall", key)
          rainfall = 10 * after_key(key, rainfall / 10, 100)
        }
        4..=7 => {
          tab.press_in("Slope", key)
          slope = 5 * after_key(key, slope / 5, 20)
        }
        else => {
          pattern = Pattern.all[chance.below(4)]
          tab.press_in(pattern.label, "enter")
          (rainfall, slope) = (pattern.rainfall, pattern.slope)
        }
      }

      wait(50ms * chance.below(5))
      expect (tab.value("Rainfall"), tab.value("Slope")) == ("{rainfall}", "{slope}")
    }

    wait(4s)
    expect not tab.is_visible(css(".notice"))
    expect (tab.value("Rainfall"), tab.value("Slope")) == ("{rainfall}", "{slope}")
    expect tab.texts(css("output"))[0] == "{rainfall} mm a year"
  }
}

test "a drought and going back still move a slider that the keys have moved" with test_tabs {
  set_time_limit(8m)
  tab = open_page(is_paused: true)
  order(tab, "Start an experiment")
  for slider in ["Slope", "Rainfall"] { tab.press_in(slider, "left") }
  order(tab, "Run a drought")

  // It waits five days for the rain, and then takes 1 mm in every three.
  play_until(tab, 65)
  expect (tab.value("Rainfall"), tab.value("Slope")) == ("610", "70")

  tab.lose_gpu(missing_for: 1s)
  wait(100ms)
  tab.press_in("Slope", "left")
  end_experiment(tab, "Go back to the start")
  tab.set_frame_rate(10)
  wait(2500ms)
  expect (tab.value("Rainfall"), tab.value("Slope")) == ("640", "75")
}

// Chooses a pattern as its button does, and looks at the real plain five years later.
fn grow(edit world: World, pattern: Pattern) -> Aerial {
  world.obey(:set_rainfall(pattern.rainfall))
  world.obey(:set_slope(pattern.slope))
  for _ in 0..5 * 365 { world.pass_day() }

  aerial = Aerial.of_world(world)
  expect aerial.cover() == world.readings().chart.now.cover
  aerial
}

// Bands run across the slope, so most of their edges face up or down it.
fn is_banded(aerial: Aerial) -> Bool {
  aerial.edges_facing(:north) > 2 * aerial.edges_facing(:east)
}

fn median(sizes: [Size]) -> Size { sizes[sizes.size / 2] }

test "Spots breaks the opening bands into small, round clumps on open ground" {
  set_time_limit(8m)
  var world = World()
  spots = grow(edit world, :spots)
  expect 150 < spots.cover() < 250 and spots.gaps().size == 1
  expect spots.patches().size > 100 and spots.patches()[0] < 150 and median(spots.patches()) > 15
  expect spots.edges_facing(:north) * 4 < spots.edges_facing(:east) * 5
}

test "Maze winds long, narrow walls of grass between long lanes of bare ground" {
  set_time_limit(8m)
  var world = World()
  maze = grow(edit world, :maze)
  expect 450 < maze.cover() < 600 and not is_banded(maze)
  expect 1000 < maze.patches()[0] < 4000 and 1000 < maze.gaps()[0] < 4000

  // From north to south, the grass runs for fewer than eight plots on average.
  expect maze.patches().sum() < 8 * maze.edges_facing(:north)
}

test "Gaps joins the grass into one meadow that's full of small holes" {
  set_time_limit(8m)
  var world = World()
  meadow = grow(edit world, :gaps)
  expect 650 < meadow.cover() < 800 and meadow.patches().size == 1
  expect meadow.gaps().size > 80 and meadow.gaps()[0] < 500 and 15 < median(meadow.gaps()) < 50
}

// The opening's bands were sown, so this starts from spots, where they have to form by themselves.
test "Bands lines spots up across the real slope, and they climb it" {
  set_time_limit(8m)
  var world = World()
  expect not is_banded(grow(edit world, :spots))

  bands = grow(edit world, :bands)
  expect 350 < bands.cover() < 450 and is_banded(bands) and bands.patches()[2] > 500

  for _ in 0..60 { world.pass_day() }
  later = Aerial.of_world(world)
  (uphill, downhill) = (later.greened_from(:south, bands), later.greened_from(:north, bands))
  expect uphill > 300 and uphill > 20 * downhill
}
