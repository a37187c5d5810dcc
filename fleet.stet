// The vehicles, with indexes that tell a search where the available ones are.

part proofs/fleet

import bitset { BitSet }
import ./roads { Junction, RoadMap }

// A set of up to 64 kinds of equipment or skill. You choose what each bit means.
pub type Equipment = u64

pub data Vehicle {
  number: Int,
  junction: Junction,
  equipment: Equipment = 0,
  is_busy: Bool = false,
  // How long it takes to set off, in the roads' unit.
  delay: u32 = 0,
}

// Whether the vehicle may be offered for an incident with these needs.
pub fn Vehicle.can_answer(self, needs: Equipment) -> Bool {
  claim result == (not @is_busy and (needs & ~@equipment) == 0) by bits

  not @is_busy and covers(@equipment, needs)
}

fn covers(equipment: Equipment, needs: Equipment) -> Bool { (equipment & needs) == needs }

pub type FleetError = no_such_junction(Junction) | no_such_vehicle(Int)

FleetError is Shown {
  fn text(self) -> Text {
    match self {
      :no_such_junction(junction) => "the fleet's map has no junction {junction}"
      :no_such_vehicle(number) => "the fleet has no vehicle {number}"
    }
  }
}

// Where a vehicle is in the fleet's list.
type Place = Size

// The available vehicles at a junction are linked in a ring. A busy vehicle's links mean nothing.
data Member {
  vehicle: Vehicle,
  next: Place = 0,
  previous: Place = 0,
  rank: ProofOnly<Rank> = proof_only(Rank { value: 0 }),
}

pub type Fleet {
  pub readonly junction_count: Size,
  members: List<Member> = [],
  places: Map<Int, Place> = Map(),
  available: Availability = Availability {},
}
  claim every place, member in @members { @places.get(member.vehicle.number) == place }
  claim every number, place in @places {
    place < @members.size and @members[place].vehicle.number == number
  }
  claim every member in @members { member.vehicle.junction < @junction_count }
  // The indexes have just the vehicles that aren't busy.
  claim every member in @members { member.is_linked() == not member.vehicle.is_busy }
  claim are_rings(@members, @available.rings)
  claim every needs: Equipment { @available.count(needs) == count_answering(@members, needs) }
  claim every method { @junction_count == old @junction_count }

// An index of the vehicles that aren't busy. It keeps no counts of 0.
type Availability {
  rings: Map<Junction, Place> = Map(),
  // The keys of `rings`. A search asks about every junction, and nearly all have no vehicle.
  junctions: BitSet = BitSet.new(),
  count_by_equipment: Map<Equipment, Int> = Map(),
}
  claim every junction: Junction { @junctions.has(junction) == @rings.has(junction) }
  claim every _, count in @count_by_equipment { count > 0 }

fn Availability.add(edit self, edit members: [Member], place: Place) {
  proved require place < members.size and not members[place].is_linked()
  proved require are_rings(members, @rings)
  claim are_rings(members, @rings) and differ_only_in_links(members, old members, place)
  claim members[place].is_linked() == not members[place].vehicle.is_busy
  claim every needs: Equipment {
    @count(needs) == (old self).count(needs) + Int(members[place].vehicle.can_answer(needs))
  }

  vehicle = members[place].vehicle
  if vehicle.is_busy { return }

  join_ring(edit members, edit @rings, place)
  @junctions.add(vehicle.junction)
  @count_by_equipment.get_or_insert(vehicle.equipment, 0) += 1
}

fn Availability.remove(edit self, edit members: [Member], place: Place) {
  proved require place < members.size
  proved require members[place].is_linked() == not members[place].vehicle.is_busy
  proved require are_rings(members, @rings)
  claim are_rings(members, @rings) and differ_only_in_links(members, old members, place)
  claim not members[place].is_linked()
  claim every needs: Equipment {
    @count(needs) == (old self).count(needs) - Int(members[place].vehicle.can_answer(needs))
  }

  Member { vehicle, next, .. } = members[place]
  if vehicle.is_busy { return }

  leave_ring(edit members, edit @rings, place)
  if next == place { @junctions.remove(vehicle.junction) }

  edit count =
    @count_by_equipment.get(vehicle.equipment) else panic("an available vehicle is counted")
  count -= 1
  if count == 0 { _ = @count_by_equipment.swap_remove(vehicle.equipment) }
}

fn join_ring(edit members: [Member], edit rings: Map<Junction, Place>, place: Place) {
  proved require place < members.size and not members[place].is_linked()
  proved require are_rings(members, rings)
  claim differ_only_in_links(members, old members, place) and members[place].is_linked()
  claim are_rings(members, rings)
  claim every junction: Junction {
    rings.has(junction)
      == ((old rings).has(junction) or junction == members[place].vehicle.junction)
  }

  // The first vehicle at a junction is linked to itself.
  members[place].previous = place
  first = rings.get_or_insert(members[place].vehicle.junction, place)
  last = members[first].previous
  members[place].rank = proof_only(Rank { value: max(members[last].rank.value, 0) + 1 })
  link(edit members, last, place)
  link(edit members, place, first)
}

fn leave_ring(edit members: [Member], edit rings: Map<Junction, Place>, place: Place) {
  proved require place < members.size and members[place].is_linked()
  proved require are_rings(members, rings)
  claim differ_only_in_links(members, old members, place) and not members[place].is_linked()
  claim are_rings(members, rings)
  claim every junction: Junction {
    was_alone = junction == members[place].vehicle.junction and (old members)[place].next == place
    rings.has(junction) == ((old rings).has(junction) and not was_alone)
  }

  Member { vehicle, next, previous, .. } = members[place]
  members[place].rank = proof_only(Rank { value: 0 })
  if next == place {
    _ = rings.swap_remove(vehicle.junction)
  } else {
    link(edit members, previous, next)
    if rings.get(vehicle.junction) == place { rings[vehicle.junction] = next }
  }
}

fn link(edit members: [Member], previous: Place, next: Place) {
  members[previous].next = next
  members[next].previous = previous
}

// Makes an empty fleet, for this map or any other with as many junctions.
pub fn Fleet.new(map: RoadMap) -> Fleet {
  claim result.junction_count == map.junction_count
  claim every number: Int { result.get(number) is none }

  Fleet { junction_count: map.junction_count }
}

pub fn Fleet.get(self, number: Int) -> Vehicle? { @members[try @places.get(number)].vehicle }

// Adds a vehicle, or replaces the one that has its number.
pub fn Fleet.put(edit self, vehicle: Vehicle) fails FleetError {
  claim fails == (vehicle.junction >= @junction_count)
  claim every number: Int {
    @get(number)
      == if succeeds and number == vehicle.number { vehicle } else { (old self).get(number) }
  }

  if vehicle.junction >= @junction_count { fail :no_such_junction(vehicle.junction) }
  place = @places.get_or_insert(vehicle.number, @members.size)
  if place == @members.size {
    @members.push(Member { vehicle })
  } else {
    @available.remove(edit @members, place)
    @members[place].vehicle = vehicle
  }

  @available.add(edit @members, place)
}

pub fn Fleet.remove(edit self, number: Int) fails FleetError {
  claim fails == ((old self).get(number) is none)
  claim @get(number) is none
  claim every other: Int { other == number or @get(other) == (old self).get(other) }

  place = @places.swap_remove(number) else fail :no_such_vehicle(number)
  @available.remove(edit @members, place)
  last = @members.size - 1
  if place < last {
    // The last vehicle fills the gap.
    @available.remove(edit @members, last)
    @members[place] = @members[last]
    @places[@members[place].vehicle.number] = place
    @available.add(edit @members, place)
  }

  // The last member is no longer in the indexes. This step saves the proof a long search.
  prove every needs: Equipment {
    @available.count(needs) + Int(@members[last].vehicle.can_answer(needs))
      == count_answering(@members, needs)
  }

  @members.pop()
}

pub fn Fleet.move_to(edit self, number: Int, junction: Junction) fails FleetError {
  claim fails == ((old self).get(number) is none or junction >= @junction_count)
  claim if (old self).get(number) is some(before) {
    @get(number) == if succeeds { Vehicle { ..before, junction } } else { before }
  }

  claim every other: Int {
    (succeeds and other == number) or @get(other) == (old self).get(other)
  }

  vehicle = @get(number) else fail :no_such_vehicle(number)
  @put(Vehicle { ..vehicle, junction })
}

pub fn Fleet.set_busy(edit self, number: Int, is_busy: Bool) fails FleetError {
  claim fails == ((old self).get(number) is none)
  claim if (old self).get(number) is some(before) { @get(number) == Vehicle { ..before, is_busy } }
  claim every other: Int {
    (succeeds and other == number) or @get(other) == (old self).get(other)
  }

  vehicle = @get(number) else fail :no_such_vehicle(number)
  @put(Vehicle { ..vehicle, is_busy })
}

pub fn Fleet.set_delay(edit self, number: Int, delay: u32) fails FleetError {
  claim fails == ((old self).get(number) is none)
  claim if (old self).get(number) is some(before) { @get(number) == Vehicle { ..before, delay } }
  claim every other: Int {
    (succeeds and other == number) or @get(other) == (old self).get(other)
  }

  vehicle = @get(number) else fail :no_such_vehicle(number)
  @put(Vehicle { ..vehicle, delay })
}

// A quick test that spares most junctions a call of `suitable_at`.
internal fn Fleet.has_available_at(self, junction: Junction) -> Bool {
  claim if result {
    any member in @members { @may_offer_at(member.vehicle.number, 0, junction) }
  }

  claim every number: Int {
    every needs: Equipment { result or not @may_offer_at(number, needs, junction) }
  }

  @available.junctions.has(junction)
}

// How many vehicles `suitable_at` has to look at.
internal fn Fleet.count_available_at(self, junction: Junction) -> Int {
  first = @available.rings.get(junction) else return 0
  var count = 1, place = @members[first].next
  while place != first { (count, place) = (count + 1, @members[place].next) }
  count
}

// Returns the vehicles at a junction that can answer, in no particular order.
internal fn Fleet.suitable_at(self, junction: Junction, needs: Equipment) -> List<Vehicle> {
  claim every vehicle in result {
    @may_offer_at(vehicle.number, needs, junction) and vehicle.delay == @delay_of(vehicle.number)
  }

  claim every number: Int {
    if @may_offer_at(number, needs, junction) {
      any vehicle in result { vehicle.number == number }
    }
  }

  claim result.all_distinct(vehicle => vehicle.number)

  first = @available.rings.get(junction) else return []
  var suitable = List<Vehicle>(), place = first
  loop {
    invariant is_in_ring(@members, place, junction)
    invariant suitable.all_distinct(vehicle => vehicle.number)
    invariant every vehicle in suitable {
      @may_offer_at(vehicle.number, needs, junction)
        and vehicle.delay == @delay_of(vehicle.number)
        and @places.get(vehicle.number) is some(at)
        and is_before(@members[at], @members[place])
    }

    invariant every member in @members {
      if member.vehicle.junction == junction
          and member.vehicle.can_answer(needs)
          and is_before(member, @members[place]) {
        suitable.has(member.vehicle)
      }
    }

    Member { vehicle, next, .. } = @members[place]
    if vehicle.can_answer(needs) { suitable.push(vehicle) }
    if next == first { return suitable }
    place = next
  }
}

// Counts the vehicles that can answer, wherever they are, and stops counting at `limit`.
internal fn Fleet.count_suitable(self, needs: Equipment, limit: Size) -> Size {
  claim result == min(@suitable_count(needs), limit)

  var total = 0
  for equipment, count in @available.count_by_equipment {
    invariant total + count_covering(_rest.entry_list(), needs) == @suitable_count(needs)

    if covers(equipment, needs) { total += count }
    if total >= limit { return limit }
  }

  total
}

internal spec fn Fleet.suitable_count(self, needs: Equipment) -> Int {
  count_answering(@members, needs)
}

// Whether the fleet has this vehicle, and it's neither busy nor short of equipment.
pub spec fn Fleet.may_offer(self, number: Int, needs: Equipment) -> Bool {
  @get(number) is some(vehicle) and vehicle.can_answer(needs)
}

// Where the vehicle is, if it may be offered.
pub spec fn Fleet.junction_if_suitable(self, number: Int, needs: Equipment) -> Junction? {
  opaque

  claim (result is not none) == @may_offer(number, needs)
  claim if result is some(junction) { junction < @junction_count }

  vehicle = try @get(number)
  if vehicle.can_answer(needs) { vehicle.junction } else { none }
}

pub spec fn Fleet.may_offer_at(self, number: Int, needs: Equipment, junction: Junction) -> Bool {
  @junction_if_suitable(number, needs) == junction
}

// The vehicle's delay, or 0 if the fleet has no such vehicle.
pub spec fn Fleet.delay_of(self, number: Int) -> u32 {
  opaque

  @get(number)?.delay else 0
}
