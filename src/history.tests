fn fuel_levels(levels: [Int]) -> List<State> { levels.map(fuel => State { fuel }) }

// The histories of commands 11 to 14.
fn histories_of(a: [Int], b: [Int], c: [Int]) -> Histories {
  var histories = Histories.new(10, 14)
  histories.add(:a, fuel_levels(a))
  histories.add(:b, fuel_levels(b))
  histories.add(:c, fuel_levels(c))
  histories
}

const healthy = [1, 2, 3, 4]

test "matching histories have no difference" {
  expect histories_of(healthy, healthy, healthy).first_difference() is none
}

test "the first and the last command of an interval can be named" {
  expect histories_of(healthy, [0, 0, 0, 0], healthy).first_difference()
    == Difference { position: 11, field: :fuel, values: [1, 0, 1] }
  expect histories_of(healthy, healthy, [1, 2, 3, 9]).first_difference()
    == Difference { position: 14, field: :fuel, values: [4, 4, 9] }
}

test "a difference that was overwritten is still the earliest" {
  expect histories_of([9, 2, 3, 9], healthy, healthy).first_difference()?.position == 11
}

test "the earliest difference needn't be the outvoted replica's" {
  histories = histories_of([9, 2, 3, 4], [1, 2, 8, 8], healthy)
  expect histories.first_difference()?.position == 11
  expect histories.first_odd_one_out(:b)
    == Difference { position: 13, field: :fuel, values: [3, 8, 3] }
  expect histories.first_odd_one_out(:c) is none
}

test "another replica's error in another field doesn't hide where the suspect drifted" {
  var histories = Histories.new(0, 2)
  histories.add(:a, [State { clock: 1 }, State {}])
  histories.add(:b, fuel_levels([1, 1]))
  histories.add(:c, fuel_levels([0, 0]))
  expect histories.first_odd_one_out(:b)
    == Difference { position: 1, field: :fuel, values: [0, 1, 0] }
}

test "of several fields that differ, the first is named" {
  var histories = Histories.new(0, 1)
  histories.add(:a, [State { last_burn: 1, delta_v: 2 }])
  histories.add(:c, [State {}])
  expect histories.first_difference()
    == Difference { position: 1, field: :delta_v, values: [2, none, 0] }
}

test "of several fields in which the suspect is the odd one out, the first is named" {
  var histories = Histories.new(0, 1)
  histories.add(:a, [State { clock: 1 }])
  histories.add(:b, [State { fuel: 2, last_burn: 3 }])
  histories.add(:c, [State {}])
  expect histories.first_odd_one_out(:b)
    == Difference { position: 1, field: :fuel, values: [0, 2, 0] }
}

test "a history of the wrong length, or a second one, is ignored" {
  var histories = histories_of(healthy, healthy, [9])
  histories.add(:b, fuel_levels([9, 9, 9, 9]))
  expect not histories.has(:c) and histories.first_difference() is none
}
