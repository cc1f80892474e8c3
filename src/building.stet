// The simulated network inside one building. It can't split, so whatever is sent on it reaches
// every computer there that's running. It knows nothing of links or of other buildings.
import ./node { Node, Request, Scheme, State, Survey, has_vote }
import ./replica { Replica }
import ./tally { Tally }

pub type Building { pub readonly scheme: Scheme, pub readonly nodes: List<Node> }

pub fn Building.new(scheme: Scheme, seats: Size) -> Building {
  Building { scheme, nodes: List.filled_by(seats, seat => Node(scheme, seat)) }
}

fn call_roll(nodes: [Node]) -> List<State?> { nodes.map(node => node.answer_roll()) }

// This has to follow every change of a node's state.
fn assign_ghosts(edit nodes: List<Node>) {
  roll = call_roll(nodes)
  for edit node in nodes { node.hear_roll(roll) }
}

// Merges the replicas of the computers that are running.
fn pool_replicas(nodes: [Node]) -> Replica {
  var pool = Replica()
  for node in nodes {
    if node.state is not :dead { pool.merge(node.replica) }
  }

  pool
}

pub fn Building.crash(edit self, seat: Size) {
  @nodes[seat].crash()
  assign_ghosts(edit @nodes)
}

// If this was the last computer that was missing, the others that were waiting rejoin too.
pub fn Building.restart(edit self, seat: Size) {
  @nodes[seat].restart()
  roll = call_roll(@nodes)
  pool = pool_replicas(@nodes)
  for edit node in @nodes { node.rejoin(roll, pool) }
  assign_ghosts(edit @nodes)
}

// Broadcasts the request, and collects the replies.
pub fn Building.deliver(edit self, request: Request) -> Tally {
  var tally = Tally()
  for edit node in @nodes {
    if node.receive(request) is some(reply) {
      tally.add(Tally { copies: 1, ghosts: reply.ghosts, newest: reply.entry })
    }
  }

  tally
}

// Adds the replica of each computer that votes on writes. Ghosts have nothing to add.
pub fn Building.answer_survey(self, edit survey: Survey) {
  for node in @nodes {
    if has_vote(node.state, :writing) {
      survey.replica.merge(node.replica)
      survey.copies += 1
    }
  }
}

pub fn Building.catch_up(edit self, survey: Survey, computers: Size) {
  for edit node in @nodes { node.catch_up(survey, computers) }
  assign_ghosts(edit @nodes)
}
