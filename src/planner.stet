// The fuel and maneuver planner that every replica runs. It uses only whole numbers, so healthy
// machines get exactly the same answers.

// A memory error can leave any 64-bit value in a field, so the fields have no narrower range.
pub data State {
  clock: Int = 0,          // seconds
  dry_mass: Int = 0,       // grams
  fuel: Int = 0,           // grams
  exhaust_speed: Int = 0,  // millimeters a second
  delta_v: Int = 0,        // millimeters a second, over all burns
  last_burn: Int = 0,      // grams of fuel that the latest burn took
}

// When several fields differ, the first in this order is the one that's named.
pub type Field = clock | dry_mass | fuel | exhaust_speed | delta_v | last_burn

pub fn State.get(self, field: Field) -> Int {
  match field {
    :clock => @clock
    :dry_mass => @dry_mass
    :fuel => @fuel
    :exhaust_speed => @exhaust_speed
    :delta_v => @delta_v
    :last_burn => @last_burn
  }
}

pub fn State.set(edit self, field: Field, value: Int) {
  claim every other: Field {
    @get(other) == if other == field { value } else { (old self).get(other) }
  }

  match field {
    :clock => @clock = value
    :dry_mass => @dry_mass = value
    :fuel => @fuel = value
    :exhaust_speed => @exhaust_speed = value
    :delta_v => @delta_v = value
    :last_burn => @last_burn = value
  }
}

// The bound keeps the product of an amount and a mass within an i128.
pub const max_amount = 1_000_000_000_000_000
pub type Amount = Int where 0 <= it <= max_amount

pub type Action = mass | engine | load | burn | coast
pub data Command { action: Action, amount: Amount }

pub Command is Shown {
  fn text(self) -> Text { "{@action.name} {@amount}" }
}

pub table Refusal | message: Str {
  no_spacecraft   | "a burn needs a mass and an engine first"
  too_little_fuel | "the burn needs more fuel than is left"
  too_large       | "a total doesn't fit in 64 bits"
}

// Carries out a command, or fails and changes nothing.
pub fn State.apply(edit self, command: Command) {
  // No state, however damaged, crashes the planner.
  claim never panics
  claim if fails { self == old self }

  // A burn never makes fuel, and never takes more than is in the tank.
  claim if succeeds and command.action == :burn { 0 <= @fuel <= old @fuel }

  match command.action {
    :mass => @dry_mass = command.amount
    :engine => @exhaust_speed = command.amount
    :load => @fuel = total(@fuel, command.amount)
    :coast => @clock = total(@clock, command.amount)
    :burn => {
      burned = @fuel_for_burn(command.amount)
      @delta_v = total(@delta_v, command.amount)
      @fuel -= burned
      @last_burn = burned
    }
  }
}

fn total(so_far: Int, amount: Amount) -> Int {
  so_far.checked_add(amount) else fail Refusal.too_large
}

// The rocket equation burns 1 - e^-x of the whole mass, where x is the change in speed over the
// exhaust speed. This uses 2x / (2 + x), which is never less, and rounds up to a gram.
fn State.fuel_for_burn(self, speed_change: Amount) -> Int {
  if @dry_mass <= 0 or @exhaust_speed <= 0 { fail Refusal.no_spacecraft }
  if @fuel < 0 { fail Refusal.too_little_fuel }
  dividend = (i128(@dry_mass) + @fuel) * 2 * speed_change
  divisor = i128(@exhaust_speed) * 2 + speed_change
  burned = (dividend + divisor - 1) / divisor
  if burned > @fuel { fail Refusal.too_little_fuel }
  Int(burned)
}
