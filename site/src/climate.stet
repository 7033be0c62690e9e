// The conditions on the plain, which follow what the student asks for.
import ./plain { Conditions }
import ./runoff { Rainfall, Slope }

// An even meadow dies of a sudden fall in the rain, before it has had time to gather into clumps.
// So the rain takes a few seconds to follow the student's hand.
const most_change_in_a_day = 2

const days_for_each_millimeter_of_drought = 3
const depth_of_drought = 100
const height_of_recovery = 900

// A drought dries the plain slowly, brings back more rain than it had, and then settles to the rain
// that it began with.
pub type Stage = drying | recovering | settling
data Drought { stage: Stage, usual: Rainfall, days: Size = 0 }

pub type Climate {
  pub readonly now: Conditions,
  pub readonly aim: Conditions,
  drought: Drought? = none,
}

pub fn Climate.new(conditions: Conditions) -> Climate {
  Climate { now: conditions, aim: conditions }
}

pub fn Climate.stage(self) -> Stage? { @drought?.stage }

// This takes the rain back from a drought that's running.
pub fn Climate.set_rainfall(edit self, rainfall: Rainfall) {
  @aim.rainfall = rainfall
  @drought = none
}

pub fn Climate.set_slope(edit self, slope: Slope) { @aim.slope = slope }

pub fn Climate.start_drought(edit self) {
  @drought = Drought { stage: :drying, usual: @aim.rainfall }
}

pub fn Climate.stop_drought(edit self) { @drought = none }

// Whether the conditions have followed the sliders for one day. The slope is there at once, and the
// rain comes 2 mm closer without overshooting. Only a drought moves a slider by itself.
pub spec fn Climate.is_a_day_after(self, dawn: Climate) -> Bool {
  @now.slope == @aim.slope == dawn.aim.slope
    and @now.rainfall - dawn.now.rainfall == (@aim.rainfall - dawn.now.rainfall).clamp(-2, 2)
    and (dawn.stage() is not none or (@aim == dawn.aim and @stage() is none))
}

// Whether the day's rain went no other way than the drought's button said at dawn.
pub spec fn Climate.is_as_announced(self, dawn: Climate) -> Bool {
  match dawn.stage() {
    some(:drying) | some(:settling) => @now.rainfall <= dawn.now.rainfall
    some(:recovering) => @now.rainfall >= dawn.now.rainfall
    else => true
  }
}

pub fn Climate.pass_day(edit self) {
  claim @is_a_day_after(old self)
  claim @is_as_announced(old self)

  @continue_drought()
  @now = Conditions {
    rainfall: toward(@now.rainfall, @aim.rainfall, most_change_in_a_day),
    slope: @aim.slope,
  }
}

fn Climate.continue_drought(edit self) {
  var drought = @drought else return
  goal = match drought.stage {
    :drying => min(depth_of_drought, drought.usual)
    :recovering => max(height_of_recovery, drought.usual)
    :settling => drought.usual
  }

  drought.days += 1
  if drought.days % days_for_each_millimeter_of_drought == 0 {
    @aim.rainfall = toward(@aim.rainfall, goal, 1)
  }

  @drought = if @aim.rainfall != goal { drought } else { drought.next_stage() }
}

fn Drought.next_stage(self) -> Drought? {
  match @stage {
    :drying => Drought { stage: :recovering, usual: @usual }
    :recovering => Drought { stage: :settling, usual: @usual }
    :settling => none
  }
}

fn toward(from: Rainfall, goal: Rainfall, step: Size) -> Rainfall {
  goal.clamp(from - step, from + step)
}
