// Gives each end of each road a port, while a map is being built.
//
// A junction with over four roads is a hub. It gets annexes, which are extra nodes that are
// numbered after the junctions and linked to it as a tree. Each annex uses its lane 0 for that
// link, and so takes one port from the tree and adds three.

import ./network { Network, Node, Port, lane_count, port_of }
import ./packed { low_bits }
import ./roads { Junction, Road }

// A hub's places are its junction's four ports and then three of each annex. The annexes are linked
// to the first places, in order, and roads are given the rest, from the end.
data Hub { junction: Junction, first_annex: Node, annex_count: u32, places_left: Size }

fn Hub.port_at(self, place: Size) -> Port {
  if place < lane_count { return port_of(@junction, place) }
  beyond = place - lane_count
  port_of(@first_annex + u32(beyond / 3), 1 + beyond % 3)
}

// Says which of 64 junctions are hubs, so that a hub is found by counting bits.
data HubBlock { is_hub: u64 = 0, hubs_before: Size = 0 }

pub type PortPlan {
  pub readonly node_count: u32,
  // This is 0 for a hub.
  lanes_left: List<u8>,
  hubs: List<Hub> = [],
  blocks: List<HubBlock> = [],
}

pub fn PortPlan.new(junction_count: u32, roads: [Road]) -> PortPlan {
  var road_ends = List.filled(junction_count, u32(0))
  for road in roads {
    road_ends[road.from] += 1
    road_ends[road.to] += 1
  }

  var plan = PortPlan { node_count: junction_count, lanes_left: List.filled(junction_count, u8(0)) }
  for junction, count in road_ends {
    if junction % 64 == 0 { plan.blocks.push(HubBlock { hubs_before: plan.hubs.size }) }
    if count > lane_count {
      plan.add_hub(u32(junction), count)
    } else if count > 0 {
      plan.lanes_left[junction] = u8(count)
    }
  }

  plan
}

fn PortPlan.add_hub(edit self, junction: Junction, road_ends: u32) {
  annex_count = (road_ends - lane_count).ceil_div(2)
  places_left = Int(road_ends) + annex_count
  @hubs.push(Hub { junction, first_annex: @node_count, annex_count, places_left })
  @blocks[junction / 64].is_hub |= u64(1) << (junction % 64)
  @node_count += annex_count
}

pub fn PortPlan.link_annexes(self, edit network: Network) {
  for hub in @hubs {
    for annex in 0..hub.annex_count {
      network.add_link(hub.port_at(annex), port_of(hub.first_annex + annex, 0))
    }
  }
}

// Returns an unused port of the junction. Call it once for each end of a road there.
pub inline fn PortPlan.take_port(edit self, junction: Junction) -> Port {
  if @lanes_left[junction] > 0 {
    @lanes_left[junction] -= 1
    return port_of(junction, @lanes_left[junction])
  }

  block = @blocks[junction / 64]
  edit hub = @hubs[block.hubs_before + low_bits(block.is_hub, junction % 64).count_ones()]
  hub.places_left -= 1
  hub.port_at(hub.places_left)
}
