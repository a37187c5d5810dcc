// Why no port is given out twice, and each annex is linked to its own junction.

part of ports

pub spec fn PortPlan.junction_count(self) -> Int { @lanes_left.size }

spec fn Hub.has_node(self, node: Node) -> Bool {
  node == @junction or @first_annex <= node < @first_annex + @annex_count
}

// This undoes `port_at`. For an annex's lane 0, it's the place that the annex is linked to.
spec fn Hub.place_of(self, port: Port) -> Int {
  (annex, lane) = (node_of(port) - @first_annex, port % lane_count)
  if node_of(port) == @junction { return lane }
  if lane == 0 { annex } else { lane_count + 3 * annex + lane - 1 }
}

spec fn own_their_nodes(hubs: [Hub], hub_of: SpecMap<Node, Size>, owners: [Int]) -> Bool {
  (every node: Node {
    if hub_of.get(node) is some(at) {
      at < hubs.size and hubs[at].has_node(node) and owners.get(node) == Int(hubs[at].junction)
    }
  })
    and every at, hub in hubs {
      every node: Node {
        if hub.has_node(node) { hub_of.get(node) is some(found) and found == at }
      }
    }
}

spec fn with_range(
  hub_of: SpecMap<Node, Size>,
  from: Node,
  to: Node,
  at: Size,
) -> SpecMap<Node, Size> {
  decreases to
  claim every node: Node {
    result.get(node) == if from <= node < to { at } else { hub_of.get(node) }
  }

  if to <= from { hub_of } else { with_range(hub_of, from, to - 1, at).with_entry(to - 1, at) }
}

spec fn PortPlan.is_in_hub_before(self, node: Node, end: Int) -> Bool {
  @hub_of.get(node) is some(at) and at < end
}

// Whether the port is kept for a road, and hasn't been given out yet.
pub spec fn PortPlan.is_spare(self, port: Port) -> Bool {
  opaque

  match @hub_of.get(node_of(port)) {
    none => @lanes_left.get(node_of(port)) is some(left) and port % lane_count < left
    some(at) =>
      @hubs.get(at) is some(hub) and hub.annex_count <= hub.place_of(port) < hub.places_left
  }
}

// Whether an annex's lane 0 is a link to an earlier node, so that such links lead to its junction.
pub spec fn is_attached(network: Network, annex: Node) -> Bool {
  end = network.end(port_of(annex, 0))
  end.is_link() and end.far / lane_count < annex
}

// Whether the port has a link that goes both ways, to a node of the same junction.
pub spec fn is_sound_link(network: Network, owners: [Int], port: Int) -> Bool {
  far = network.end(port).far
  network.end(port) == link_to(far)
    and network.end(far) == link_to(port)
    and far < network.port_count()
    and owners.get(far / lane_count) == owners.get(port / lane_count)
}

pub spec fn has_only_links(network: Network, owners: [Int]) -> Bool {
  every port: Port {
    network.is_unused(port) or is_sound_link(network, owners, port)
  }
}

// Whether the hub's first `count` annexes have been linked, and nothing else has changed.
spec fn Hub.has_linked(self, before: Network, now: Network, count: Int) -> Bool {
  now.nodes.size == before.nodes.size
    and now.time_width == before.time_width
    and (every node: Node {
      if @first_annex <= node < @first_annex + count { is_attached(now, node) }
    })
    and every port: Port {
      (@has_node(node_of(port)) and @place_of(port) < count)
        or (now.end(port) == before.end(port) and now.is_unused(port) == before.is_unused(port))
    }
}
