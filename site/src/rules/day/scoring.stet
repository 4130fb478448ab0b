// What a guess earns.
part of day

pub const full_marks = 100
pub const points_per_extra_mile = 5
pub const next_door_points = 25

pub type Verdict = found | next_door | lost

pub fn Day.verdict(self, home: Cell) -> Verdict {
  claim (result == :found) == (@pin == home)

  pin = @pin else return :lost
  if pin == home { :found } else if pin.is_beside(home) { :next_door } else { :lost }
}

pub fn Day.points(self, home: Cell) -> Int {
  claim result == match @pin {
    some(pin) if pin == home => min(100, 125 - 5 * @moves.size)
    some(pin) if pin.is_beside(home) => 25
    else => 0
  }

  match @verdict(home) {
    :found => full_marks - points_per_extra_mile * max(0, @moves.size - short_walk)
    :next_door => next_door_points
    :lost => 0
  }
}
