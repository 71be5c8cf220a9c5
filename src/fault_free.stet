// Compares released plans with a run that has no faults. No replica has that answer, so only the
// simulator can tell that two of them reached the same wrong state.
import ./planner { Command, State }

// Returns the positions whose plans are wrong. `plan_of` gives an item's position, and its plan if
// one was released. The positions have to rise.
pub fn wrong_plans<T>(items: [T], log: [Command], plan_of: fn(T) -> (Size, State?)) -> List<Size> {
  var wrong = List<Size>(), right = State {}, reached: Size = 0
  for item in items {
    (position, some(plan)) = plan_of(item) else continue
    for command in log[reached..position] {
      right.apply(command) catch _ { panic("the log was checked when it was read") }
    }

    reached = position
    if plan != right { wrong.push(position) }
  }

  wrong
}
