// The links between buildings. They carry traffic both ways, and through any building, even one
// whose computers are all dead.
import graph

// Buildings are numbered in the layout's order.
pub data Link { low: Size, high: Size }

pub fn Link.between(a: Size, b: Size) -> Link { Link { low: min(a, b), high: max(a, b) } }

// Buildings that can reach each other have the same zone.
pub type Links { working: Set<Link>, zones: List<Size> }

fn find_zones(buildings: Size, working: Set<Link>) -> List<Size> {
  var zones = graph.UnionFind()
  for link in working { _ = zones.union(link.low, link.high) }
  zones.labels(buildings)
}

pub fn Links.new(buildings: Size, links: [Link]) -> Links {
  working = Set.of(links)
  Links { zones: find_zones(buildings, working), working }
}

pub fn Links.cut(edit self, link: Link) {
  @working.swap_remove(link)
  @zones = find_zones(@zones.size, @working)
}

pub fn Links.mend(edit self, link: Link) {
  @working.add(link)
  @zones = find_zones(@zones.size, @working)
}

pub fn Links.connects(self, a: Size, b: Size) -> Bool { @zones[a] == @zones[b] }

test "a ring takes two cuts to split, and a building always reaches itself" {
  var links = Links(3, [Link.between(0, 1), Link.between(1, 2), Link.between(2, 0)])
  links.cut(Link.between(1, 0))
  expect links.connects(0, 1)

  links.cut(Link.between(0, 2))
  expect not links.connects(0, 1) and links.connects(1, 2) and links.connects(0, 0)

  links.mend(Link.between(0, 1))
  expect links.connects(2, 0)
}
