// Says what an outage or a repair did to each computer.
import ./building { Building }
import ./network { Network }
import ./node { State }

// `host` is the seat of the neighbor that hosts this computer's ghost.
pub data Standing { state: State, host: Size? }

fn standings_in(building: Building) -> List<Standing> {
  var standings = building.nodes.map(node => Standing { state: node.state, host: none })
  for node in building.nodes {
    for ghost in node.ghosts { standings[ghost].host = node.seat }
  }

  standings
}

// The standings by building, and then by seat.
pub fn standings_of(network: Network) -> List<List<Standing>> {
  network.buildings.map(building => standings_in(building))
}

fn describe(standing: Standing, neighbors: [Text]) -> Text {
  match standing.state {
    :dead => if standing.host is some(host) { "dead, ghost on {neighbors[host]}" } else { "dead" }
    :restarted => "running, no vote yet"
    :rejoined => "voting on writes, not caught up"
    :ready => "caught up"
  }
}

// Returns a line for each new standing, with the computers that have it.
pub fn describe_changes(
  before: [List<Standing>],
  after: [List<Standing>],
  computers: [List<Text>],
) -> List<Text> {
  var changed = Map<Text, List<Text>>()
  for building, names in computers {
    for seat, standing in after[building] {
      if standing != before[building][seat] {
        changed.get_or_insert(describe(standing, names), []).push(names[seat])
      }
    }
  }

  changed.map((description, names) => "{names.join(" ")}: {description}")
}
