// The student's goats. Left alone they amble along the bands and only nibble. When they're called
// to a patch they run to it, and graze it bare.
import random
import shading { Vec2, direction, noise, vec2 }
import ./land
import ./plain { Plain }
import ./water { millimeter }

const goat_count = 13

// The radius of the patch that the herd grazes, in plots.
pub const reach: F32 = 7

const days_on_a_patch = 220
const days_between_ambles = 170
const margin: F32 = 3

// Speeds are in plots a day. A goat takes its bite from each plot within `neck` of it.
table Mood | speed: F32 | bite: Size      | neck: F32 {
  ambling  | 0.07       | millimeter / 12 | 0.8
  called   | 0.95       | 9 * millimeter  | 2.4
}

// `heading` is a unit vector. `steps` is how far it has walked, which sets the swing of its legs.
pub data Goat { at: Vec2, heading: Vec2, luck: F32, steps: F32 = 0, is_eating: Bool = false }

pub type Herd {
  pub readonly goats: List<Goat>,
  goal: Vec2,
  mood: Mood = :ambling,
  days_left: Size = days_between_ambles,
  chance: random.Rng = random.new(3),
}

pub fn Herd.new(place: Vec2) -> Herd {
  goats = List.filled_by(goat_count, k => Goat {
    at: place + station(k, 0),
    heading: direction(F32(k)),
    luck: shading.random(k),
  })

  Herd { goats, goal: place }
}

pub fn Herd.call_to(edit self, place: Vec2) {
  (@goal, @mood, @days_left) = (place, :called, days_on_a_patch)
}

pub fn Herd.pass_day(edit self, edit plain: Plain) {
  claim plain.has_only_been_cut_since(old plain)

  @goal = kept_on(plain, @goal)
  for k, edit goat in @goats {
    goat.walk_toward(kept_on(plain, @goal + station(k, plain.day)), @mood.speed)
    goat.is_eating = (goat.at - @goal).length() < reach
    if goat.is_eating {
      for plot in land.plots_within(plain.grid, goat.at, @mood.neck) {
        plain.graze(plot, @mood.bite)
      }
    }
  }

  // Their time in a place starts when they get there.
  if @goats.any(goat => goat.is_eating) { @days_left = max(@days_left - 1, 0) }
  if @days_left == 0 { @amble_on(plain) }
}

// They look at a few places nearby, and make for the greenest.
fn Herd.amble_on(edit self, plain: Plain) {
  nearby = land.plots_within(plain.grid, @goal, 16)
  if @chance.sample(nearby, 6).max_by(plot => plain.sward.grass[plot]) is some(plot) {
    @goal = land.center_of(plain.grid, plot)
  }

  (@mood, @days_left) = (:ambling, days_between_ambles)
}

// Where the kth goat likes to be, from the middle of the herd. They're spread as a sunflower's
// seeds are, and each drifts about its own place.
fn station(k: Size, day: Size) -> Vec2 {
  time = F32(day % 1_000_000) / 110
  drift = vec2(noise(vec2(time, F32(k))), noise(vec2(time, F32(k) + 40))) - 0.5
  direction(F32(k) * 2.4) * (((F32(k) + 0.5) / goat_count).sqrt() * (reach - 1.3)) + drift * 1.7
}

fn kept_on(plain: Plain, place: Vec2) -> Vec2 {
  size = vec2(F32(plain.grid.columns), F32(plain.grid.rows))
  place.min(size - margin).max(vec2(margin, margin))
}

fn Goat.walk_toward(edit self, place: Vec2, top_speed: F32) {
  way = (place - @at).normalize_or_zero()
  speed = min((place - @at).length() * 0.1, top_speed * (0.7 + @luck * 0.3))
  turn = min(speed * 2.5, 0.25) * shading.sign(@heading.cross(way))
    * (1 - @heading.dot(way)).abs().sqrt()
  @heading = @heading.rotate(direction(turn)).normalize_or_zero()
  @at += way * speed
  @steps = (@steps + min(speed, 0.22)) % 1000
}
