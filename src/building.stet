// The simulated network inside one building. It can't split, so whatever is sent on it reaches
// every computer there that's running. It knows nothing of links or of other buildings.
import ./node { Node, Request, Scheme, State, Survey, has_vote }
import ./replica { Replica }
import ./tally { Tally }

pub type Building { pub readonly scheme: Scheme, pub readonly nodes: List<Node> }
  claim every seat, node in @nodes { node.seat == seat and node.scheme == @scheme }

  // Only a dead computer has a ghost.
  claim every node in @nodes {
    every ghost in node.ghosts { ghost < @nodes.size and @nodes[ghost].state is :dead }
  }

  claim has_its_ghosts(@nodes)

pub spec fn is_voting(node: Node) -> Bool { has_vote(node.state, :writing) }

pub spec fn dead_in(nodes: [Node]) -> Int { nodes.count(node => node.state is :dead) }

// With ghosts, the first voter has as many as there are dead computers. Nobody else has any.
spec fn has_its_ghosts(nodes: [Node]) -> Bool {
  every seat, node in nodes {
    node.ghosts.size
      == if node.scheme is :ghosts and nodes.find_where(is_voting) == seat {
        dead_in(nodes)
      } else {
        0
      }
  }
}

pub fn Building.new(scheme: Scheme, seats: Size) -> Building {
  Building { scheme, nodes: List.filled_by(seats, seat => Node(scheme, seat)) }
}

fn call_roll(nodes: [Node]) -> List<State?> { nodes.map(node => node.answer_roll()) }

// This has to follow every change of a node's state.
fn assign_ghosts(edit nodes: List<Node>) {
  require every seat, node in nodes { node.seat == seat }
  claim nodes.size == (old nodes).size
  claim every seat, node in nodes { node.matches_but_for_ghosts((old nodes)[seat]) }
  claim every node in nodes {
    every ghost in node.ghosts { ghost < nodes.size and nodes[ghost].state is :dead }
  }

  claim has_its_ghosts(nodes)

  roll = call_roll(nodes)
  for edit node in nodes { node.hear_roll(roll) }
}

// Merges the replicas of the computers that are running.
fn pool_replicas(nodes: [Node]) -> Replica {
  var pool = Replica()
  for node in nodes {
    if node.state is not :dead { pool.merge(node.replica) }
  }

  pool
}

pub fn Building.crash(edit self, seat: Size) {
  @nodes[seat].crash()
  assign_ghosts(edit @nodes)
}

// If this was the last computer that was missing, the others that were waiting rejoin too.
pub fn Building.restart(edit self, seat: Size) {
  @nodes[seat].restart()
  roll = call_roll(@nodes)
  pool = pool_replicas(@nodes)
  for edit node in @nodes { node.rejoin(roll, pool) }
  assign_ghosts(edit @nodes)
}

// Broadcasts the request, and collects the replies.
pub fn Building.deliver(edit self, request: Request) -> Tally {
  var tally = Tally()
  for edit node in @nodes {
    if node.receive(request) is some(reply) {
      tally.add(Tally { copies: 1, ghosts: reply.ghosts, newest: reply.entry })
    }
  }

  tally
}

// Adds the replica of each computer that votes on writes. Ghosts have nothing to add.
pub fn Building.answer_survey(self, edit survey: Survey) {
  for node in @nodes {
    if has_vote(node.state, :writing) {
      survey.replica.merge(node.replica)
      survey.copies += 1
    }
  }
}

pub fn Building.catch_up(edit self, survey: Survey, computers: Size) {
  for edit node in @nodes { node.catch_up(survey, computers) }
  assign_ghosts(edit @nodes)
}
