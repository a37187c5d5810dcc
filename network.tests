test "a road reads back from both ends, however many bits its number and time take" {
  number = each(u32(0), 1, 0x55_5555, 0x7fff_fffe)
  time = each(u32(0), 600_000, 0x7ff_ffff, 0x800_0000, 0xfff_ffff, 0x1000_0000, 0xffff_ffff)
  last_node = each(u32(0), 1, 4, 1023)
  (from, to) = (port_of(0, 1), port_of(last_node, 3))
  var network = Network.new(last_node + 1, number + 1, time)
  network.add_road(from, to, number, time, false)

  expect network.far_end(from) == to and network.far_end(to) == from
  for port in [from, to] {
    expect network.road(port) == number and network.time(port) == time
    expect network.is_open(port) and not network.is_link(port)
  }

  expect not network.is_open(port_of(0, each(0, 2)))
}

test "a time can grow and shrink by any number of bits, and nothing else changes" {
  number = each(u32(1), 0x55_5555, 0x7fff_fffe)
  first_time = each(u32(0), 9, 600_000, 0x1000_0000)
  last_node = each(u32(1), 1023, 20_000)
  (from, to) = (port_of(0, 1), port_of(last_node, 3))
  var network = Network.new(last_node + 1, number + 1, first_time)
  network.add_road(from, to, number, first_time, true)
  network.add_road(from + 1, to - 1, number - 1, first_time, false)
  network.set_open(to - 1, false)
  network.add_link(from - 1, to - 2)

  for step in 0..=64 {
    time = u32(low_bits(u64.max_value(), min(step, 64 - step)))
    network.set_time_width(max(first_time, time).bit_width())
    network.set_time(to, time)

    expect network.far_end(from) == to and network.far_end(to) == from
    expect network.is_open(to) and not network.is_open(from)
    for port in [from, to] {
      expect network.road(port) == number and network.time(port) == time
    }

    for port in [from + 1, to - 1] {
      expect network.road(port) == number - 1 and network.time(port) == first_time
      expect not network.is_open(port)
    }

    for port in [from - 1, to - 2] { expect network.is_link(port) and network.time(port) == 0 }
  }
}

test "a way into a node is slow just if it's open and takes 2^27 or more" {
  time = each(u32(0), 0x7ff_ffff, 0x800_0000, 0x1000_0000, 0xffff_ffff)
  var network = Network.new(2, 0x7fff_ffff, max(time, 0x800_0000))
  network.add_road(port_of(0, 1), port_of(1, 3), 0x7fff_fffe, time, true)
  expect network.has_slow_way_into(1) == (time >= 1 << 27) and not network.has_slow_way_into(0)
  network.set_open(port_of(1, 3), false)
  expect network.has_slow_road() and not network.has_slow_way_into(1)
}

test "reopening a one-way road doesn't open the wrong way" {
  var network = Network.new(2, 1, 9)
  network.add_road(0, 4, 0, 9, true)
  network.set_open(4, false)
  expect not network.is_open(0) and not network.is_open(4)
  expect not network.is_link(0) and not network.is_link(4)
  network.set_open(4, true)
  expect not network.is_open(0) and network.is_open(4)
}

test "a link is open both ways, and takes no time" {
  var network = Network.new(2, 1, 0xffff_ffff)
  network.add_link(1, 4)
  port = each(1, 4)
  expect network.is_link(port) and network.is_open(port) and network.time(port) == 0
}
