// Gives each end of each road a port, while a map is being built.
//
// A junction with over four roads is a hub. It gets annexes, which are extra nodes that are
// numbered after the junctions and linked to it as a tree. Each annex uses its lane 0 for that
// link, and so takes one port from the tree and adds three.

part proofs/ports

import ./network { Network, Node, Port, lane_count, link_to, node_of, port_of }
import ./packed { low_bits }
import ./roads { Junction, Road }

// A hub's places are its junction's four ports and then three of each annex. The annexes are linked
// to the first places, in order, and roads are given the rest, from the end.
data Hub { junction: Junction, first_annex: Node, annex_count: u32, places_left: Size }

fn Hub.port_at(self, place: Size) -> Port {
  claim if @junction < @first_annex and place < lane_count + 3 * @annex_count {
    @has_node(node_of(result))
      and @place_of(result) == place
      and node_of(result) < @first_annex + place
      and (node_of(result) == @junction or result % lane_count != 0)
  }

  if place < lane_count { return port_of(@junction, place) }
  beyond = place - lane_count
  port_of(@first_annex + u32(beyond / 3), 1 + beyond % 3)
}

// Says which of 64 junctions are hubs, so that a hub is found by counting bits.
data HubBlock { is_hub: u64 = 0, hubs_before: Size = 0 }

pub type PortPlan {
  pub readonly node_count: u32,
  // This is 0 for a hub.
  lanes_left: List<u8>,
  hubs: List<Hub> = [],
  blocks: List<HubBlock> = [],
  // The junction that each node is a part of, and its hub's position if it has one.
  pub readonly owners: ProofOnly<List<Int>>,
  hub_of: ProofOnly<SpecMap<Node, Size>> = proof_only(SpecMap()),
}
  claim @lanes_left.size <= @node_count and @owners.size == @node_count
  claim every junction, left in @lanes_left { left <= lane_count and @owners[junction] == junction }
  claim every hub in @hubs {
    @lanes_left.get(hub.junction) == 0
      and @lanes_left.size <= hub.first_annex
      and hub.first_annex + hub.annex_count <= @node_count
      and hub.places_left <= lane_count + 3 * hub.annex_count
  }
  claim every node: Node {
    if @lanes_left.size <= node < @node_count { @hub_of.has(node) }
  }
  claim own_their_nodes(@hubs, @hub_of, @owners)

pub fn PortPlan.new(junction_count: u32, roads: [Road]) -> PortPlan {
  claim result.junction_count() == junction_count

  var road_ends = List.filled(junction_count, u32(0))
  for road in roads {
    road_ends[road.from] += 1
    road_ends[road.to] += 1
  }

  var plan = PortPlan {
    node_count: junction_count,
    lanes_left: List.filled(junction_count, u8(0)),
    owners: proof_only(range_list(0, junction_count)),
  }

  for junction, count in road_ends {
    if junction % 64 == 0 { plan.blocks.push(HubBlock { hubs_before: plan.hubs.size }) }
    if count > lane_count {
      plan.add_hub(u32(junction), count)
    } else if count > 0 {
      plan.lanes_left[junction] = u8(count)
    }
  }

  plan
}

fn PortPlan.add_hub(edit self, junction: Junction, road_ends: u32) {
  proved require @lanes_left.get(junction) == 0 and every hub in @hubs { hub.junction < junction }
  claim every hub in @hubs { hub.junction <= junction }

  annex_count = (road_ends - lane_count).ceil_div(2)
  places_left = Int(road_ends) + annex_count
  @hubs.push(Hub { junction, first_annex: @node_count, annex_count, places_left })
  @blocks[junction / 64].is_hub |= u64(1) << (junction % 64)
  @node_count += annex_count
  @owners = proof_only(@owners + range_list(0, annex_count).map(_ => Int(junction)))
  @hub_of = proof_only(
    with_range(
      @hub_of.with_entry(junction, old @hubs.size),
      old @node_count,
      @node_count,
      old @hubs.size,
    )
  )
}

pub fn PortPlan.link_annexes(self, edit network: Network) {
  proved require every port: Port { network.is_unused(port) }
  proved require network.nodes.size == @node_count
  claim network.nodes.size == @node_count and network.time_width == old network.time_width
  claim has_only_links(network, @owners)
  claim every node: Node {
    if @junction_count() <= node < @node_count { is_attached(network, node) }
  }

  claim every port: Port {
    if @is_spare(port) { network.is_unused(port) }
  }

  for at, hub in @hubs {
    invariant every port: Port {
      network.is_unused(port) or (@is_in_hub_before(node_of(port), at) and not @is_spare(port))
    }

    invariant every node: Node {
      if node >= @junction_count() and @is_in_hub_before(node, at) { is_attached(network, node) }
    }

    hub.link_annexes(edit network, @owners)
  }
}

fn Hub.link_annexes(self, edit network: Network, owners: ProofOnly<List<Int>>) {
  proved require @junction < @first_annex and has_only_links(network, owners)
  proved require every node: Node {
    if @has_node(node) { owners.get(node) == Int(@junction) }
  }

  proved require every port: Port {
    if @has_node(node_of(port)) { network.is_unused(port) }
  }

  claim has_only_links(network, owners) and @has_linked(old network, network, @annex_count)

  for annex in 0..@annex_count {
    invariant has_only_links(network, owners) and @has_linked(old network, network, annex)

    network.add_link(@port_at(annex), port_of(@first_annex + annex, 0))
  }
}

// Returns an unused port of the junction. Call it once for each end of a road there.
pub inline fn PortPlan.take_port(edit self, junction: Junction) -> Port {
  claim (old self).is_spare(result) and @owners.get(node_of(result)) == Int(junction)
  claim every port: Port {
    if @is_spare(port) { port != result and (old self).is_spare(port) }
  }

  if @lanes_left[junction] > 0 {
    @lanes_left[junction] -= 1
    return port_of(junction, @lanes_left[junction])
  }

  block = @blocks[junction / 64]
  edit hub = @hubs[block.hubs_before + low_bits(block.is_hub, junction % 64).count_ones()]
  if hub.junction != junction or hub.places_left <= hub.annex_count {
    panic("a junction has a port for each end of its roads")
  }

  hub.places_left -= 1
  hub.port_at(hub.places_left)
}
