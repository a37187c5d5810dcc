fn empty_fleet() -> Fleet { Fleet.new(RoadMap.new(3, [])) }

test "a vehicle needs all of the equipment, and may have more" {
  vehicle = Vehicle { number: 1, junction: 0, equipment: 0b101 | (1 << 63) }
  expect vehicle.can_answer(each(0, 0b001, 0b101, 1 << 63))
  expect not vehicle.can_answer(each(0b010, 0b011, 1 << 62))
  expect not Vehicle { ..vehicle, is_busy: true }.can_answer(0)
}

test "a delay is 0 unless it's given, and lasts until it's changed or the vehicle is replaced" {
  var fleet = empty_fleet()
  fleet.put(Vehicle { number: 1, junction: 2, delay: 4_294_967_295 })
  fleet.move_to(1, 0)
  fleet.set_busy(1, true)
  fleet.set_busy(1, false)
  expect fleet.get(1)?.delay == 4_294_967_295
  fleet.set_delay(1, 50)
  expect fleet.get(1) == Vehicle { number: 1, junction: 0, delay: 50 }
  fleet.put(Vehicle { number: 1, junction: 0 })
  expect fleet.get(1)?.delay == 0
}

test "a change that's refused leaves the fleet as it was" {
  var fleet = empty_fleet()
  fleet.put(Vehicle { number: 1, junction: 2 })
  before = copy fleet

  expect fleet.put(Vehicle { number: 1, junction: 3 }) fails :no_such_junction(3)
  expect fleet.move_to(1, 3) fails :no_such_junction(3)
  expect fleet.move_to(2, 0) fails :no_such_vehicle(2)
  expect fleet.set_busy(2, true) fails :no_such_vehicle(2)
  expect fleet.set_delay(2, 5) fails :no_such_vehicle(2)
  expect fleet.remove(2) fails :no_such_vehicle(2)
  expect fleet.members.map(fields_of) == before.members.map(fields_of)
  expect fleet.places == before.places and fleet.available == before.available
  expect fleet.junction_count == before.junction_count
}

// A Member has no `==`, since its rank is only for proofs.
fn fields_of(member: Member) -> (Vehicle, Place, Place) {
  (member.vehicle, member.next, member.previous)
}

test "each error says what was wrong" {
  expect "{FleetError.no_such_junction(7)}" == "the fleet's map has no junction 7"
  expect "{FleetError.no_such_vehicle(7)}" == "the fleet has no vehicle 7"
}

// With so few values, steps often name the same vehicle or junction.
type Few = u8 where it < 3

type Step =
  | put(Few, Few, Few, Bool, u32)
  | remove(Few)
  | move_to(Few, Few)
  | set_busy(Few, Bool)
  | set_delay(Few, u32)

test "the indexes agree with a plain list of vehicles" (steps: List<Step>) {
  var fleet = empty_fleet(), model = List<Vehicle>()
  for step in steps {
    match step {
      :put(number, junction, equipment, is_busy, delay) => {
        vehicle = Vehicle { number, junction, equipment, is_busy, delay }
        fleet.put(vehicle)
        model.retain(other => other.number != number)
        model.push(vehicle)
      }
      :remove(number) => if model.find_where(other => other.number == number) is some(at) {
        fleet.remove(number)
        model.remove(at)
      }
      :move_to(number, junction) => if model.find_where(other => other.number == number)
          is some(at) {
        fleet.move_to(number, junction)
        model[at].junction = junction
      }
      :set_busy(number, is_busy) => if model.find_where(other => other.number == number)
          is some(at) {
        fleet.set_busy(number, is_busy)
        model[at].is_busy = is_busy
      }
      :set_delay(number, delay) => if model.find_where(other => other.number == number)
          is some(at) {
        fleet.set_delay(number, delay)
        model[at].delay = delay
      }
    }

    expect_agreement(fleet, model)
  }
}

fn expect_agreement(fleet: Fleet, model: [Vehicle]) {
  for number in 0..3 {
    expect fleet.get(number) == model.first_where(vehicle => vehicle.number == number)
  }

  for needs in u64(0)..4 {
    suitable = model.filter(vehicle => not vehicle.is_busy and (needs & ~vehicle.equipment) == 0)
    for limit in 0..5 {
      expect fleet.count_suitable(needs, limit) == min(suitable.size, limit)
    }

    for junction in u32(0)..3 {
      here = suitable.filter(vehicle => vehicle.junction == junction)
      expect fleet.suitable_at(junction, needs).sorted_by(vehicle => vehicle.number)
        == here.sorted_by(vehicle => vehicle.number)
      if needs == 0 {
        expect fleet.has_available_at(junction) == not here.is_empty()
        expect fleet.count_available_at(junction) == here.size
      }
    }
  }
}
