// The conditions on the plain, which follow what the student asks for.
import ./plain { Conditions }
import ./runoff { Rainfall, Slope }

// An even meadow dies of a sudden fall in the rain, before it has had time to gather into clumps.
// So the rain takes a few seconds to follow the student's hand.
const most_change_in_a_day = 2

const days_for_each_millimeter_of_drought = 3
const depth_of_drought = 100
const height_of_recovery = 900

// A drought waits for the rain to reach the slider. It then dries the plain slowly, brings back
// more rain than it had, and settles to the rain that it began with.
pub type Phase = waiting | drying | recovering | settling
data Drought { phase: Phase, usual: Rainfall, days: Size = 0 }

pub type Climate {
  pub readonly now: Conditions,
  pub readonly aim: Conditions,
  drought: Drought? = none,
}
  // Once a drought is under way the rain keeps up with the slider, whose goal is still ahead.
  claim if @drought is some(drought) {
    match drought.phase {
      :waiting => true
      :drying => @now.rainfall == @aim.rainfall >= min(depth_of_drought, drought.usual)
      :recovering => @now.rainfall == @aim.rainfall <= max(height_of_recovery, drought.usual)
      :settling => @now.rainfall == @aim.rainfall >= drought.usual
    }
  }

pub fn Climate.new(conditions: Conditions) -> Climate {
  Climate { now: conditions, aim: conditions }
}

pub fn Climate.phase(self) -> Phase? { @drought?.phase }

// This takes the rain back from a drought that's running.
pub fn Climate.set_rainfall(edit self, rainfall: Rainfall) {
  @aim.rainfall = rainfall
  @drought = none
}

pub fn Climate.set_slope(edit self, slope: Slope) { @aim.slope = slope }

pub fn Climate.start_drought(edit self) {
  phase: Phase = if @now.rainfall == @aim.rainfall { :drying } else { :waiting }
  @drought = Drought { phase, usual: @aim.rainfall }
}

pub fn Climate.stop_drought(edit self) { @drought = none }

// Whether the conditions have followed the sliders for one day. The slope is there at once, and the
// rain comes 2 mm closer without overshooting. Only a drought that's under way moves a slider by
// itself, and one that's waiting gets under way on the day that the rain arrives.
pub spec fn Climate.is_a_day_after(self, dawn: Climate) -> Bool {
  @now.slope == @aim.slope == dawn.aim.slope
    and @now.rainfall - dawn.now.rainfall == (@aim.rainfall - dawn.now.rainfall).clamp(-2, 2)
    and (if dawn.phase() is none { @aim == dawn.aim and @phase() is none })
    and (if dawn.phase() == :waiting { @aim == dawn.aim and @has_a_new_drought() })
}

// Whether a drought has yet to move the slider, and is waiting just if the rain hasn't reached it.
pub spec fn Climate.has_a_new_drought(self) -> Bool {
  phase: Phase = if @now.rainfall == @aim.rainfall { :drying } else { :waiting }
  @drought == Drought { phase, usual: @aim.rainfall, days: 0 }
}

// Whether the day's rain went no other way than the drought's button said at dawn.
pub spec fn Climate.is_as_announced(self, dawn: Climate) -> Bool {
  match dawn.phase() {
    some(:drying) | some(:settling) => @now.rainfall <= dawn.now.rainfall
    some(:recovering) => @now.rainfall >= dawn.now.rainfall
    else => true
  }
}

pub fn Climate.pass_day(edit self) {
  claim @is_a_day_after(old self)
  claim @is_as_announced(old self)

  if @drought is some(drought) { @drought = drought.move_slider(edit @aim.rainfall) }
  @now = Conditions {
    rainfall: toward(@now.rainfall, @aim.rainfall, most_change_in_a_day),
    slope: @aim.slope,
  }

  // A drought that's waiting is ordered afresh each day, and so starts when the rain arrives.
  if @phase() == :waiting { @start_drought() }
}

// Returns the drought as it is a day later, or none if it's over.
fn Drought.move_slider(self, edit slider: Rainfall) -> Drought? {
  (goal, next): (Rainfall, Phase?) = match @phase {
    :waiting => return self
    :drying => (min(depth_of_drought, @usual), :recovering)
    :recovering => (max(height_of_recovery, @usual), :settling)
    :settling => (@usual, none)
  }

  days = @days + 1
  if days % days_for_each_millimeter_of_drought == 0 { slider = toward(slider, goal, 1) }
  if slider != goal { Drought { ..self, days } } else { Drought { phase: try next, usual: @usual } }
}

fn toward(from: Rainfall, goal: Rainfall, step: Size) -> Rainfall {
  goal.clamp(from - step, from + step)
}
