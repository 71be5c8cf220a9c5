const probe = State { dry_mass: 900_000, fuel: 100_000, exhaust_speed: 3_000_000 }

fn after(take state: State, action: Action, amount: Amount) -> State {
  state.apply(Command { action, amount })
  state
}

test "mass and engine replace a value, and load and coast add to one" {
  expect after(probe, :mass, 5) == State { ..probe, dry_mass: 5 }
  expect after(probe, :engine, 5) == State { ..probe, exhaust_speed: 5 }
  expect after(probe, :load, 5) == State { ..probe, fuel: 100_005 }
  expect after(after(probe, :coast, 5), :coast, 7) == State { ..probe, clock: 12 }
}

test "a burn takes fuel and adds to the speed change" {
  // 1,000,000 g * 0.02 / 2.01 is 9,950.2 g.
  expect after(probe, :burn, 30_000)
    == State { ..probe, fuel: 90_049, delta_v: 30_000, last_burn: 9_951 }
}

test "a burn may empty the tank, but not overdraw it" {
  expect after(State { ..probe, dry_mass: 990_049, fuel: 9_951 }, :burn, 30_000).fuel == 0
  expect after(
    State { ..probe, dry_mass: 990_050, fuel: 9_950 },
    :burn,
    30_000,
  ) fails :too_little_fuel
}

test "commands that can't be carried out are refused" {
  expect after(State { ..probe, exhaust_speed: 0 }, :burn, 1) fails :no_spacecraft
  expect after(State { ..probe, dry_mass: -1 }, :burn, 1) fails :no_spacecraft
  expect after(State { ..probe, fuel: Int.min_value() }, :burn, 1) fails :too_little_fuel
  expect after(State { ..probe, clock: Int.max_value() }, :coast, 1) fails :too_large
}

type SmallBurn = Int where 0 <= it <= 300_000

test "a burn of up to a tenth of the exhaust speed is at most 0.1% over the rocket equation" (
  speed_change: SmallBurn,
) {
  exact = 1_000_000.0 * (1.0 - (-F64(speed_change) / 3_000_000.0).exp())
  burned = F64(after(probe, :burn, speed_change).last_burn)
  expect exact <= burned <= exact * 1.001 + 1.0
}

test "a large burn takes at least what the rocket equation needs" {
  tanker = State { dry_mass: 1_000, fuel: 999_000, exhaust_speed: 1_000 }
  speed_change = each(100, 500, 501, 1_000, 1_500, 1_996)
  exact = 1_000_000.0 * (1.0 - (-F64(speed_change) / 1_000.0).exp())
  expect F64(after(tanker, :burn, speed_change).last_burn) >= exact

  // At the exhaust speed, 2x / (2 + x) is two thirds.
  expect after(tanker, :burn, 1_000).last_burn == 666_667
  expect after(tanker, :burn, 1_997) fails :too_little_fuel
}

test "a large burn is as high as README.md says, and smaller ones with its total come closer" {
  tanker = State { dry_mass: 1_000, fuel: 999_000, exhaust_speed: 1_000 }
  (speed_change, percent_high) = each((500, "1.7"), (1_000, "5.5"))
  exact = 1_000_000.0 * (1.0 - (-F64(speed_change) / 1_000.0).exp())
  at_once = after(tanker, :burn, speed_change).last_burn
  expect (100.0 * (F64(at_once) / exact - 1.0)).to_fixed(1) == percent_high

  half = speed_change / 2
  in_halves = tanker.fuel - after(after(tanker, :burn, half), :burn, half).fuel
  expect exact <= F64(in_halves) and in_halves < at_once
}

test "the largest masses and speeds don't overflow" {
  most = Int.max_value()
  giant = State { dry_mass: most, fuel: most, exhaust_speed: 4 * max_amount }
  expect after(giant, :burn, max_amount).last_burn == 4_099_276_460_824_344_804
}
