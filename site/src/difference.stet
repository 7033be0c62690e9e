// How the grass on the student's plain differs from the control's, plot by plot.
import ./sward { Sward, thick }

pub type Change = same | gained | lost

// Each of these counts plots.
pub data Tally { green_mine: Size, green_control: Size, gained: Size, lost: Size }

// Whether grass covers a plot on one plain, and not on the other.
spec fn is_green_only_on(one: Sward, other: Sward, plot: Int) -> Bool {
  require 0 <= plot < one.grass.size == other.grass.size

  one.grass[plot] >= thick and other.grass[plot] < thick
}

pub fn changes(mine: Sward, control: Sward) -> List<Change> {
  require mine.grass.size == control.grass.size
  claim result.size == mine.grass.size
  claim every plot in 0..result.size {
    (result[plot] == :gained) == is_green_only_on(mine, control, plot)
      and (result[plot] == :lost) == is_green_only_on(control, mine, plot)
  }

  List.filled_by(
    mine.grass.size,
    plot => change(mine.grass[plot] >= thick, control.grass[plot] >= thick),
  )
}

table change(is_mine_green: Bool, is_control_green: Bool) -> Change {
  true  | false => :gained
  false | true  => :lost
  _     | _     => :same
}

pub fn tally(mine: Sward, control: Sward) -> Tally {
  require mine.grass.size == control.grass.size
  claim result.green_mine == mine.grass.count(grass => grass >= thick)
  claim result.green_control == control.grass.count(grass => grass >= thick)

  // The figures count just the plots that are tinted, and explain the whole gap between the covers.
  claim result.gained == changes(mine, control).count(change => change == :gained)
  claim result.lost == changes(mine, control).count(change => change == :lost)
  claim result.green_mine - result.green_control == result.gained - result.lost

  plots = changes(mine, control)
  Tally {
    green_mine: mine.grass.count(grass => grass >= thick),
    green_control: control.grass.count(grass => grass >= thick),
    gained: plots.count(change => change == :gained),
    lost: plots.count(change => change == :lost),
  }
}
