// What it means for the fleet's indexes to match its vehicles.

part of fleet

// Ranks rise along a ring from its first vehicle. One that's in no ring has a rank of 0.
spec data Rank { value: Int }

spec fn Member.is_linked(self) -> Bool { @rank.value > 0 }

spec fn is_before(a: Member, b: Member) -> Bool { a.rank.value < b.rank.value }

spec fn is_in_ring(members: [Member], place: Int, junction: Junction) -> Bool {
  0 <= place < members.size
    and members[place].is_linked()
    and members[place].vehicle.junction == junction
}

// Each junction's ring goes once through all of the linked vehicles there.
spec fn are_rings(members: [Member], rings: Map<Junction, Place>) -> Bool {
  are_linked_both_ways(members) and start_at_lowest(members, rings) and skip_none(members)
}

spec fn are_linked_both_ways(members: [Member]) -> Bool {
  every place, member in members {
    if member.is_linked() {
      is_in_ring(members, member.next, member.vehicle.junction)
        and is_in_ring(members, member.previous, member.vehicle.junction)
        and members[member.next].previous == place
        and members[member.previous].next == place
    }
  }
}

spec fn start_at_lowest(members: [Member], rings: Map<Junction, Place>) -> Bool {
  (every junction: Junction {
    if rings.get(junction) is some(first) { is_in_ring(members, first, junction) }
  })
    and every member in members {
      if member.is_linked() {
        rings.get(member.vehicle.junction) is some(first)
          and first < members.size
          and member.next < members.size
          and not is_before(member, members[first])
          and (member.next == first or is_before(member, members[member.next]))
      }
    }
}

spec fn skip_none(members: [Member]) -> Bool {
  every place, member in members {
    every at, other in members {
      if member.is_linked()
          and at != place
          and other.vehicle.junction == member.vehicle.junction
          and not is_before(other, member) {
        member.next < members.size
          and is_before(member, members[member.next])
          and not is_before(other, members[member.next])
      }
    }
  }
}

// The vehicles are the same, and only the one at `place` may have joined or left a ring.
spec fn differ_only_in_links(now: [Member], before: [Member], place: Place) -> Bool {
  now.size == before.size
    and (every at in 0..now.size {
      now[at].vehicle == before[at].vehicle
        and (at == place or now[at].is_linked() == before[at].is_linked())
    })
    and every needs: Equipment {
      count_answering(now, needs) == count_answering(before, needs)
    }
}

spec fn count_answering(members: [Member], needs: Equipment) -> Int {
  members.count(member => member.vehicle.can_answer(needs))
}

spec fn Availability.count(self, needs: Equipment) -> Int {
  count_covering(@count_by_equipment.entry_list(), needs)
}

spec fn count_covering(counts: [MapEntry<Equipment, Int>], needs: Equipment) -> Int {
  counts.sum(entry => if covers(entry.key, needs) { entry.value } else { 0 })
}

// With as many different suitable vehicles as the fleet has, none is left out.
internal proof fn are_all_suitable(fleet: Fleet, needs: Equipment, numbers: [Int]) {
  require numbers.all_distinct(number => number), numbers.size >= fleet.suitable_count(needs)
  require every number in numbers {
    Int.min_value() <= number <= Int.max_value() and fleet.may_offer(number, needs)
  }

  claim every number: Int {
    if fleet.may_offer(number, needs) { numbers.has(number) }
  }

  suitable = fleet.members
    .filter(member => member.vehicle.can_answer(needs))
    .map(member => member.vehicle.number)

  pigeonhole(numbers, number => number, suitable)
}
