// A model of a whole run that's written from the spec and README.md. It has no replicas or
// messages, and calls none of the program's code.
import random
import ./ballot { ReplicaId }
import ./history { Slip }
import ./memory { Flip, StuckBit }
import ./network { Conditions, Outage }
import ./planner { Action, Command, Field, State }
import ./simulation { Scenario }

// The fields in a plan's printed order, which is the order that a diagnosis tries them in.
const fields = [Field.clock, :dry_mass, :fuel, :exhaust_speed, :delta_v, :last_burn]

pub type Row = [Int; 6]

pub fn row_of(state: State) -> Row {
  [state.clock, state.dry_mass, state.fuel, state.exhaust_speed, state.delta_v, state.last_burn]
}

fn column_of(field: Field) -> Int { fields.find(field) else panic("the model lacks a field") }

fn mask_of(bit: Int) -> Int {
  if bit == 63 { Int.min_value() } else { 1 << bit }
}

fn bit_of(number: Int, bit: Int) -> Int { Int((number & mask_of(bit)) != 0) }

// Returns none if the command is refused.
fn after(row: Row, command: Command) -> Row? {
  [clock, mass, fuel, exhaust, delta_v, last_burn] = row
  amount: Int = command.amount
  match command.action {
    :mass => [clock, amount, fuel, exhaust, delta_v, last_burn]
    :engine => [clock, mass, fuel, amount, delta_v, last_burn]
    :load => [clock, mass, try fuel.checked_add(amount), exhaust, delta_v, last_burn]
    :coast => [try clock.checked_add(amount), mass, fuel, exhaust, delta_v, last_burn]
    :burn => {
      if mass <= 0 or exhaust <= 0 or fuel < 0 { return none }
      share = 2 * i128(amount) * (i128(mass) + fuel)
      parts = 2 * i128(exhaust) + amount
      burned = share / parts + Int(share % parts != 0)
      if burned > fuel { return none }
      [clock, mass, fuel - Int(burned), exhaust, try delta_v.checked_add(amount), Int(burned)]
    }
  }
}

// The interval up to one checkpoint. Replicas are numbered from 0, for A.
pub data Round {
  start: Int,
  position: Int,
  // Each replica's state after each command.
  histories: List<List<Row>>,
  fault_free: Row,
  // A fault-free planner's state after each command.
  fault_free_history: List<Row> = [],
  is_auditing: Bool,
}

// A command, a field, and the values there of the replicas that were compared.
pub data Place { position: Int, field: Field, values: List<Int?> }

pub fn Round.votes(self) -> List<Row> { @histories.map(rows => rows[rows.size - 1]) }

pub fn Round.outvoted(self) -> Int? { odd_one_out(@votes()) }

pub fn Round.plan(self) -> Row? {
  votes = @votes()
  if votes[0] == votes[1] or votes[0] == votes[2] { return votes[0] }
  if votes[1] == votes[2] { votes[1] } else { none }
}

// The state that two of these replicas saved after a command, if this round has a plan.
pub fn Round.plan_after(self, position: Int, heard: [Int]) -> Row? {
  if @plan() is none { return none }
  rows = heard.map(who => @histories[who][position - @start - 1])
  rows.first_where(row => rows.count(other => other == row) >= 2)
}

// A line for each field in which these replicas' states differ after a command.
pub fn Round.differences_after(self, position: Int, heard: [Int]) -> List<Text> {
  var lines = List<Text>()
  for column, field in fields {
    values = @histories.map(rows => rows[position - @start - 1][column])
    if heard.all(who => values[who] == values[heard[0]]) { continue }
    shown = heard.map(who => "{["A", "B", "C"][who]}={values[who]}")
    lines.push("  differs in {field.name}: {shown.join(" ")}")
  }

  lines
}

pub fn Round.fault_free_at(self, position: Int) -> Row {
  @fault_free_history[position - @start - 1]
}

// The first place at which these replicas' histories differ.
pub fn Round.earliest(self, compared: [Int]) -> Place? {
  @places(compared).first_where(place => {
    values = place.values.filter_map(value => value)
    values.min() != values.max()
  })
}

pub fn Round.first_odd_one_out(self, who: Int) -> Place? {
  @places([0, 1, 2]).first_where(place => odd_one_out(place.values) == who)
}

// The slips that an audit of this round would find.
pub fn Round.slips(self) -> List<Slip> {
  var slips = List<Slip>()
  for who, replica in ReplicaId.all {
    Place { position, field, values } = @first_odd_one_out(who) else continue
    known = values.filter_map(value => value)
    slips.push(Slip {
      replica,
      position,
      field,
      value: known[who],
      others_value: known[(who + 1) % 3],
    })
  }

  slips
}

fn Round.places(self, compared: [Int]) -> List<Place> {
  var places = List<Place>()
  for index in 0..@position - @start {
    for column, field in fields {
      values = [0, 1, 2].map(who => if compared.has(who) {
        some(@histories[who][index][column])
      } else {
        none
      })

      places.push(Place { position: @start + index + 1, field, values })
    }
  }

  places
}

fn odd_one_out<T: Equal>(items: [T]) -> Int? {
  [0, 1, 2].first_where(who => {
    items[(who + 1) % 3] == items[(who + 2) % 3] and items[who] != items[(who + 1) % 3]
  })
}

// Returns each round up to the end of the log, or up to and including the first with no plan.
pub fn rounds(scenario: Scenario) -> List<Round> {
  var found = List<Round>(), states: List<Row> = List.filled(3, [0; 6])
  var round = Round {
    start: 0,
    position: 0,
    histories: [[], [], []],
    fault_free: [0; 6],
    is_auditing: scenario.is_auditing,
  }

  for command in scenario.log {
    round.position += 1
    round.fault_free = after(round.fault_free, command) else panic("the log can't be flown")
    round.fault_free_history.push(round.fault_free)
    for edit state in states { state = after(state, command) else state }
    for flip in scenario.flips.filter(flip => flip.position == round.position) {
      states[Int(flip.replica)][column_of(flip.field)] ^= mask_of(flip.bit)
    }

    for stuck in scenario.stuck_bits.filter(stuck => stuck.position <= round.position) {
      edit number = states[Int(stuck.replica)][column_of(stuck.field)]
      if bit_of(number, stuck.bit) != stuck.value { number ^= mask_of(stuck.bit) }
    }

    for who, state in states { round.histories[who].push(state) }
    if round.position % scenario.interval != 0 and round.position != scenario.log.size { continue }

    found.push(round)
    plan = round.plan() else break
    states = [plan, plan, plan]
    round = Round {
      ..round,
      start: round.position,
      histories: [[], [], []],
      fault_free_history: [],
    }
  }

  found
}

// The field, bit, value and first slip of each of a replica's bits that looks stuck.
pub fn looking_stuck(audited: [Round], id: ReplicaId) -> List<(Field, Int, Int, Int)> {
  slips = audited.flat_map(round => round.slips()).filter(slip => slip.replica == id)
  var found = List<(Field, Int, Int, Int)>()
  for column, field in fields {
    for bit in 0..64 {
      alike = slips.filter(
        slip => slip.field == field and slip.value == (slip.others_value ^ mask_of(bit))
      )
      for index in 0..alike.size - 1 {
        var values = Set<Int>()
        for round in audited {
          for offset, row in round.histories[Int(id)] {
            if round.start + offset + 1 >= alike[index].position {
              values.add(bit_of(row[column], bit))
            }
          }
        }

        [value] = values.keys() else continue
        found.push((field, bit, value, alike[index].position))
        break
      }
    }
  }

  found
}

// Each outage ends. Half of the scenarios are tiny, so that errors often coincide or cancel.
pub fn random_scenario(edit rng: random.Rng) -> Scenario {
  is_tiny = rng.chance(0.5)
  log = if is_tiny { tiny_log(edit rng) } else { flight_log(edit rng) }
  flips = List.filled_by(rng.below(7), _ => random_flip(edit rng, log.size, is_tiny))
  var stuck_bits = List<StuckBit>()
  while rng.chance(0.35) {
    Flip { replica, position, field, bit } = random_flip(edit rng, log.size, is_tiny)
    stuck_bits.retain(other => (other.replica, other.field, other.bit) != (replica, field, bit))
    stuck_bits.push(StuckBit { replica, position, field, bit, value: rng.below(2) })
  }

  outages = List.filled_by(rng.below(3), _ => {
    start = u32(rng.below(60))
    Outage { replica: ReplicaId.all[rng.below(3)], start, end: start + u32(rng.between(1, 200)) }
  })

  conditions = Conditions {
    loss: rng.below(60),
    duplication: rng.below(60),
    damage: rng.below(30),
    max_delay: u16(rng.between(1, 8)),
    outages,
  }

  Scenario {
    log,
    interval: rng.between(1, 6),
    flips,
    stuck_bits,
    conditions,
    seed: rng.below(1_000_000),
    is_auditing: rng.chance(0.5),
    asked: if rng.chance(0.5) { Set() } else { random_positions(edit rng, log.size) },
  }
}

// A random scenario with up to two more outages, which never end. Both may be the same replica's.
pub fn scenario_with_cuts(edit rng: random.Rng, min_cuts: Int = 0) -> Scenario {
  var scenario = random_scenario(edit rng)
  for _ in 0..rng.between(min_cuts, 2) { _ = cut_off_for_good(edit scenario, edit rng) }
  scenario
}

pub fn random_positions(edit rng: random.Rng, log_size: Size) -> Set<Size> {
  Set.of(List.filled_by(rng.between(1, 2 * log_size), _ => Size(rng.between(1, log_size))))
}

fn random_flip(edit rng: random.Rng, log_size: Size, is_tiny: Bool) -> Flip {
  Flip {
    replica: ReplicaId.all[rng.below(3)],
    position: rng.between(1, log_size),
    field: if is_tiny { [Field.dry_mass, :fuel][rng.below(2)] } else { fields[rng.below(6)] },
    // The sign bit makes a replica refuse burns.
    bit: if is_tiny { rng.below(2) } else if rng.chance(0.3) { 63 } else { rng.below(63) },
  }
}

// Cuts a replica off for good. Most runs are short, so half of the cuts come early.
pub fn cut_off_for_good(edit scenario: Scenario, edit rng: random.Rng) -> ReplicaId {
  lost = ReplicaId.all[rng.below(3)]
  start = u32(rng.below(if rng.chance(0.5) { 15 } else { 60 }))
  scenario.conditions.outages.push(Outage { replica: lost, start, end: none })
  lost
}

fn tiny_log(edit rng: random.Rng) -> List<Command> {
  List.filled_by(rng.between(1, 12), _ => {
    Command { action: if rng.chance(0.4) { :mass } else { :load }, amount: rng.below(4) }
  })
}

// Every kind of command, with burns of any size that a healthy planner can carry out.
fn flight_log(edit rng: random.Rng) -> List<Command> {
  var log = List<Command>(), row: Row = [0; 6]
  size = rng.between(4, 14)
  while log.size < size {
    action = [Action.mass, :engine, :load].get(log.size)
      else if rng.chance(0.4) { :burn } else { Action.all[rng.below(5)] }
    command = Command { action, amount: rng.below(if action == :load { 100_000 } else { 1_000 }) }
    row = after(row, command) else continue
    log.push(command)
  }

  log
}
