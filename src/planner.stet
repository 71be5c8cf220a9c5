// The fuel and maneuver planner that every replica runs. It uses only whole numbers, so healthy
// machines get exactly the same answers.
part proofs/planner

// A memory error can leave any 64-bit value in a field, so the fields have no narrower range.
pub data State {
  clock: Int = 0,          // seconds
  dry_mass: Int = 0,       // grams
  fuel: Int = 0,           // grams
  exhaust_speed: Int = 0,  // millimeters a second
  delta_v: Int = 0,        // millimeters a second, over all burns
  last_burn: Int = 0,      // grams of fuel that the latest burn took
}

// When several fields differ, the first in this order is the one that's named.
pub type Field = clock | dry_mass | fuel | exhaust_speed | delta_v | last_burn

pub fn State.get(self, field: Field) -> Int {
  match field {
    :clock => @clock
    :dry_mass => @dry_mass
    :fuel => @fuel
    :exhaust_speed => @exhaust_speed
    :delta_v => @delta_v
    :last_burn => @last_burn
  }
}

pub fn State.set(edit self, field: Field, value: Int) {
  claim every other: Field {
    @get(other) == if other == field { value } else { (old self).get(other) }
  }

  match field {
    :clock => @clock = value
    :dry_mass => @dry_mass = value
    :fuel => @fuel = value
    :exhaust_speed => @exhaust_speed = value
    :delta_v => @delta_v = value
    :last_burn => @last_burn = value
  }
}

// The bound keeps the product of an amount and a mass within an i128.
pub const max_amount = 1_000_000_000_000_000
pub type Amount = Int where 0 <= it <= max_amount

pub type Action = mass | engine | load | burn | coast
pub data Command { action: Action, amount: Amount }

pub Command is Shown {
  fn text(self) -> Text { "{@action.name} {@amount}" }
}

pub table Refusal | message: Str {
  no_spacecraft   | "a burn needs a mass and an engine first"
  too_little_fuel | "the burn needs more fuel than is left"
  too_large       | "a total doesn't fit in 64 bits"
}

// Carries out a command, or fails and changes nothing.
pub fn State.apply(edit self, command: Command) {
  // No state, however damaged, crashes the planner.
  claim never panics
  claim if fails { self == old self }

  // A burn never makes fuel, and never takes more than is in the tank.
  claim if succeeds and command.action == :burn { 0 <= @fuel <= old @fuel }

  // It refuses only what can't be done, and otherwise changes just what README.md's table says.
  claim succeeds == (old self).allows(command)
  claim @follows_from(old self, command)

  // A burn never takes less fuel than the rocket equation needs.
  claim if succeeds and command.action == :burn {
    covers_rocket_equation(@last_burn, @dry_mass + old @fuel, command.amount, @exhaust_speed)
  }

  match command.action {
    :mass => @dry_mass = command.amount
    :engine => @exhaust_speed = command.amount
    :load => @fuel = total(@fuel, command.amount)
    :coast => @clock = total(@clock, command.amount)
    :burn => {
      burned = @fuel_for_burn(command.amount)
      @delta_v = total(@delta_v, command.amount)
      @fuel -= burned
      @last_burn = burned
    }
  }
}

fn total(so_far: Int, amount: Amount) -> Int {
  so_far.checked_add(amount) else fail Refusal.too_large
}

// The rocket equation burns 1 - e^-x of the whole mass, where x is the change in speed over the
// exhaust speed. This uses 2x / (2 + x), which is never less, and rounds up to a gram.
fn State.fuel_for_burn(self, speed_change: Amount) -> Int {
  claim succeeds == @has_fuel_for(speed_change)
  claim if succeeds {
    result == @fuel_needed(speed_change)
      and covers_rocket_equation(result, @dry_mass + @fuel, speed_change, @exhaust_speed)
  }

  if @dry_mass <= 0 or @exhaust_speed <= 0 { fail Refusal.no_spacecraft }
  if @fuel < 0 { fail Refusal.too_little_fuel }
  dividend = (i128(@dry_mass) + @fuel) * 2 * speed_change
  divisor = i128(@exhaust_speed) * 2 + speed_change
  burned = (dividend + divisor - 1) / divisor
  if burned > @fuel { fail Refusal.too_little_fuel }
  proof approximation_errs_high(burned, @dry_mass + @fuel, speed_change, @exhaust_speed)
  Int(burned)
}

// Whether a healthy machine holds this state after it's given a command, which it may have refused.
pub spec fn State.follows_from(self, before: State, command: Command) -> Bool {
  if not before.allows(command) { return self == before }
  every field: Field { @get(field) == before.value_after(command, field) }
}

spec fn State.allows(self, command: Command) -> Bool {
  match command.action {
    :mass | :engine => true
    :load => @fuel + command.amount <= Int.max_value()
    :coast => @clock + command.amount <= Int.max_value()
    :burn => @has_fuel_for(command.amount) and @delta_v + command.amount <= Int.max_value()
  }
}

spec fn State.has_fuel_for(self, speed_change: Int) -> Bool {
  @dry_mass > 0 and @exhaust_speed > 0 and @fuel >= 0 and @fuel_needed(speed_change) <= @fuel
}

spec fn State.value_after(self, command: Command, field: Field) -> Int {
  match (command.action, field) {
    (:mass, :dry_mass) | (:engine, :exhaust_speed) => command.amount
    (:load, :fuel) | (:coast, :clock) | (:burn, :delta_v) => @get(field) + command.amount
    (:burn, :fuel) => @fuel - @fuel_needed(command.amount)
    (:burn, :last_burn) => @fuel_needed(command.amount)
    else => @get(field)
  }
}

spec fn State.fuel_needed(self, speed_change: Int) -> Int {
  if @exhaust_speed <= 0 or speed_change <= 0 { return 0 }
  (2 * speed_change * (@dry_mass + @fuel)).ceil_div(2 * @exhaust_speed + speed_change)
}

// Whether `burned` is at least x - x^2/2 + x^3/6 - x^4/24 + x^5/120 of the mass, where x is the
// change in speed over the exhaust speed. By Taylor's theorem, that's never less than 1 - e^-x.
spec fn covers_rocket_equation(burned: Int, mass: Int, change: Int, exhaust: Int) -> Bool {
  opaque
  burned * series_scale(exhaust) >= mass * scaled_series(change, exhaust)
}

// That series for x = v / e, as a fraction of whole numbers.
spec fn scaled_series(v: Int, e: Int) -> Int {
  v * (
    120 * e * e * e * e - 60 * v * e * e * e + 20 * v * v * e * e - 5 * v * v * v * e
      + v * v * v * v
  )
}

spec fn series_scale(e: Int) -> Int { 120 * e * e * e * e * e }
