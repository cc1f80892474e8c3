// The links between buildings. They carry traffic both ways, and through any building, even one
// whose computers are all dead.
import graph

// Buildings are numbered in the layout's order.
pub data Link { low: Size, high: Size }

pub fn Link.between(a: Size, b: Size) -> Link { Link { low: min(a, b), high: max(a, b) } }

// `sides` divides the buildings into groups, by giving each the number of its group.
pub spec fn Link.crosses(self, sides: [Size]) -> Bool { sides.get(@low) != sides.get(@high) }

// Buildings that can reach each other have the same zone. Those that could, if no link were cut,
// have the same region.
pub type Links {
  pub readonly working: Set<Link>,
  zones: List<Size>,
  pub readonly regions: List<Size>,
}
  claim every link in @working { link.low < @zones.size and link.high < @zones.size }
  claim are_zones_of(@zones, @working)
  claim @regions.size == @zones.size and every link in @working { not link.crosses(@regions) }

// No working link leaves a zone, and no zone can be divided without crossing one.
spec fn are_zones_of(zones: [Size], working: Set<Link>) -> Bool {
  (every link in working { not link.crosses(zones) }) and every sides: List<Size> {
    keeps_zones_whole(sides, zones) or any link in working { link.crosses(sides) }
  }
}

spec fn keeps_zones_whole(sides: [Size], zones: [Size]) -> Bool {
  every a in 0..zones.size, b in 0..zones.size {
    zones[a] != zones[b] or sides.get(a) == sides.get(b)
  }
}

fn find_zones(buildings: Size, working: Set<Link>) -> List<Size> {
  proved require every link in working { link.low < buildings and link.high < buildings }
  claim result.size == buildings and are_zones_of(result, working)

  var zones = graph.UnionFind()
  for link in working {
    invariant every done in working {
      _rest.has(done) or zones.smallest_in_set(done.low) == zones.smallest_in_set(done.high)
    }

    invariant every sides: List<Size> {
      (any other in working { other.crosses(sides) }) or every a: Size, b: Size {
        zones.smallest_in_set(a) != zones.smallest_in_set(b) or sides.get(a) == sides.get(b)
      }
    }

    _ = zones.union(link.low, link.high)
  }

  zones.labels(buildings)
}

pub fn Links.new(buildings: Size, links: [Link]) -> Links {
  require every link in links { link.low < buildings and link.high < buildings }
  claim every link: Link { result.working.has(link) == links.has(link) }

  working = Set.of(links)
  zones = find_zones(buildings, working)
  Links { working, zones, regions: zones }
}

pub fn Links.cut(edit self, link: Link) {
  claim every other: Link {
    @working.has(other) == (other != link and (old @working).has(other))
  }

  claim every a: Int, b: Int { not @has_route(a, b) or (old self).has_route(a, b) }

  @working.swap_remove(link)
  @zones = find_zones(@zones.size, @working)
}

pub fn Links.mend(edit self, link: Link) {
  require link.low < @zones.size and link.high < @zones.size
  require @regions[link.low] == @regions[link.high]
  claim every other: Link {
    @working.has(other) == (other == link or (old @working).has(other))
  }

  @working.add(link)
  @zones = find_zones(@zones.size, @working)
}

pub spec fn Links.has_route(self, a: Int, b: Int) -> Bool { @zones.get(a) == @zones.get(b) }

pub fn Links.connects(self, a: Size, b: Size) -> Bool {
  claim result == @has_route(a, b)

  // Nothing gets from one group of buildings to another if all the links between groups are cut.
  claim every sides: List<Size> {
    if result and sides.get(a) != sides.get(b) {
      any link in @working { link.crosses(sides) }
    }
  }

  @zones[a] == @zones[b]
}

pub proof fn routes_stay_in_regions(links: Links) {
  claim every a: Int, b: Int {
    not links.has_route(a, b) or links.regions.get(a) == links.regions.get(b)
  }
}

// A route of working links connects its two ends, however long it is.
pub proof fn a_route_connects(links: Links, route: [Size]) {
  require route.size > 0
  require every at in 1..route.size { links.working.has(Link.between(route[at - 1], route[at])) }
  claim links.has_route(route[0], route[route.size - 1])

  if route.size > 1 { a_route_connects(links, route[..route.size - 1]) }
}

test "a ring takes two cuts to split, and a building always reaches itself" {
  var links = Links(3, [Link.between(0, 1), Link.between(1, 2), Link.between(2, 0)])
  links.cut(Link.between(1, 0))
  expect links.connects(0, 1)

  links.cut(Link.between(0, 2))
  expect not links.connects(0, 1) and links.connects(1, 2) and links.connects(0, 0)

  links.mend(Link.between(0, 1))
  expect links.connects(2, 0)
}
