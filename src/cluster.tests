import random
import ./model { Model, Reading, Seats, Sizes, draw_quorums, majorities }
import ./timeline { Interruption }

const furnaces: List<Text> = ["kiln", "ladle"]

type Voting = plain_majority | ghosts_with_majorities | ghosts_with_any_quorums

// A cluster, and the model that it should agree with.
type Trial {
  cluster: Cluster,
  model: Model,
  addresses: List<Address>,
  rng: random.Rng,
  has_spares: Bool,
}

// Every two buildings start out linked. Spares can stop a foundry for good, so each test also runs
// without them.
fn Trial.new(voting: Voting, sizes: [Seats], seed: Int, has_spares: Bool) -> Trial {
  plain_sizes = sizes.map(seats => Size(seats))
  var rng = random.new(seed)
  (scheme, quorums) = match voting {
    :plain_majority => (Scheme.majority, majorities(plain_sizes.sum()))
    :ghosts_with_majorities => (Scheme.ghosts, majorities(plain_sizes.sum()))
    :ghosts_with_any_quorums => (Scheme.ghosts, draw_quorums(plain_sizes.sum(), edit rng))
  }

  var model = Model(scheme is :ghosts, quorums, plain_sizes)
  var addresses = List<Address>(), links = List<Link>()
  for building, seats in sizes {
    for seat in 0..seats { addresses.push(Address { building, seat }) }
    for other in 0..building {
      links.push(Link.between(building, other))
      model.set_link(building, other, true)
    }
  }

  Trial { cluster: Cluster(scheme, quorums, plain_sizes, links), model, addresses, rng, has_spares }
}

fn Trial.pick_computer(edit self) -> Int { @rng.below(@addresses.size) }

fn Trial.pick_link(edit self) -> Link {
  buildings = @cluster.network.buildings.size
  Link.between(@rng.below(buildings), @rng.below(buildings))
}

fn Trial.pick_address(edit self) -> Address {
  computer = @pick_computer()
  @addresses[computer]
}

fn Trial.pick_outage(edit self) -> Outage {
  if @rng.chance(0.6) { :crash(@pick_address()) } else { :cut(@pick_link()) }
}

fn Trial.repair_something(edit self) {
  if @has_spares and @rng.chance(0.15) {
    computer = @pick_computer()
    @model.replace(computer)
    @cluster.repair(:replace(@addresses[computer]))
  } else if @rng.chance(0.6) {
    computer = @pick_computer()
    @model.restart(computer)
    @cluster.repair(:restart(@addresses[computer]))
  } else {
    link = @pick_link()
    @model.set_link(link.low, link.high, true)
    @cluster.repair(:mend(link))
  }
}

fn Trial.expected_write(self, computer: Int) -> WriteOutcome {
  copies = @model.writers(computer)
  ghosts = @model.ghosts(computer)
  if @model.is_down(computer) { return :refused(:down) }
  needed = @model.quorums.write
  if copies + ghosts < needed { return :refused(:too_few_votes(copies + ghosts, needed)) }
  :confirmed(copies, ghosts)
}

fn Trial.obstacle_to_read(self, computer: Int) -> Obstacle? {
  if @model.is_down(computer) { return :down }
  if @model.is_catching_up(computer) { return :catching_up }
  readers = @model.readers(computer)
  needed = @model.quorums.read
  if readers >= needed { none } else { :too_few_votes(readers, needed) }
}

fn Trial.expect_the_same_ghosts(self) {
  for computer, address in @addresses {
    neighbors = @cluster.network.buildings[address.building].nodes
    ghosts = neighbors.sum(host => host.ghosts.count(seat => seat == address.seat))
    expect ghosts == Int(@model.has_ghost(computer))
  }
}

// The model always makes marks, so its outcomes show that the cluster can do without the others.
fn Trial.expect_the_same_marks(self) {
  marks_matter = @model.quorums.write > @model.quorums.read
  for computer, address in @addresses {
    for furnace in furnaces {
      held = @cluster.network.node_at(address).replica.get(:schedule(furnace))
      expect held.is_settled == (marks_matter and @model.has_mark(computer, furnace))
    }
  }
}

test "every read, write and ghost is as the model says" (sizes: Sizes, seed: Int) {
  var trial = Trial(each(Voting.all), sizes, seed, each(false, true))
  var confirmed = Map<Text, Text>()
  for step in 0..100 {
    computer = trial.pick_computer()
    sender = trial.addresses[computer]
    furnace = furnaces[trial.rng.below(furnaces.size)]
    var timeline = Timeline()
    match trial.rng.below(5) {
      0 => {
        outage = trial.pick_outage()
        trial.model.strike(outage)
        trial.cluster.strike(outage)
      }
      1 => {
        outcome = trial.cluster.write(sender, furnace, "plan {step}", edit timeline)
        expect outcome == trial.expected_write(computer)
        if outcome is :confirmed(_, _) { confirmed[furnace] = "plan {step}" }
      }
      2 => match trial.cluster.read(sender, furnace, edit timeline) {
        :found(entry) => {
          expect trial.obstacle_to_read(computer) is none
          expect entry.text == (confirmed.get(furnace) else "")
        }
        :refused(obstacle) => expect trial.obstacle_to_read(computer) == obstacle
      }
      else => trial.repair_something()
    }

    trial.expect_the_same_ghosts()
  }
}

// Up to three outages, in no order, at any turn of a write or just after it.
fn Trial.pick_plan(edit self) -> List<Interruption> {
  var interruptions = List<Interruption>()
  for _ in 0..@rng.below(4) {
    after_turns = @rng.between(0, 3 * @cluster.network.buildings.size)
    interruptions.push(Interruption { after_turns, outage: @pick_outage() })
  }

  interruptions
}

fn reading_of(outcome: ReadOutcome) -> Reading {
  match outcome {
    :found(entry) => :found(entry.text)
    :refused(obstacle) => :refused(obstacle)
  }
}

test "an interrupted operation ends as the model says" (sizes: Sizes, seed: Int) {
  var trial = Trial(each(Voting.all), sizes, seed, each(false, true))
  for step in 0..60 {
    sender = trial.pick_address()
    furnace = furnaces[trial.rng.below(furnaces.size)]
    plan = trial.pick_plan()
    var timeline = Timeline(plan)
    if trial.rng.chance(0.5) {
      outcome = trial.cluster.write(sender, furnace, "plan {step}", edit timeline)
      expect outcome == trial.model.write(sender, furnace, "plan {step}", plan)
    } else {
      outcome = trial.cluster.read(sender, furnace, edit timeline)
      expect reading_of(outcome) == trial.model.read(sender, furnace, plan)
    }

    for outage in timeline.leftovers() { trial.cluster.strike(outage) }
    trial.expect_the_same_ghosts()
    trial.expect_the_same_marks()
    expect trial.cluster.network.has_stopped() == trial.model.has_stopped()
    expect trial.cluster.has_lost_a_write() == trial.model.has_lost_a_write()
    for _ in 0..trial.rng.below(10) { trial.repair_something() }
  }
}

test "a read never goes back, however operations are interrupted" (sizes: Sizes, seed: Int) {
  // What a read may find: the last schedule that was confirmed or read, then later ones in doubt.
  var allowed: List<Text> = [""], trial = Trial(each(Voting.all), sizes, seed, each(false, true))
  for step in 0..200 {
    sender = trial.pick_address()
    plan = trial.pick_plan()
    for planned in plan { trial.model.strike(planned.outage) }
    var timeline = Timeline(plan)
    if trial.rng.chance(0.5) {
      match trial.cluster.write(sender, "kiln", "plan {step}", edit timeline) {
        :confirmed(_, _) => allowed = ["plan {step}"]
        :in_doubt(_) => allowed.push("plan {step}")
        :refused(_) => {}
      }
    } else if trial.cluster.read(sender, "kiln", edit timeline) is :found(entry) {
      expect allowed.has(entry.text)
      while allowed[0] != entry.text { _ = allowed.remove(0) }
    }

    for outage in timeline.leftovers() { trial.cluster.strike(outage) }
    for _ in 0..trial.rng.below(10) { trial.repair_something() }
    trial.expect_the_same_ghosts()
  }
}

test "routine swaps of every computer lose nothing" (sizes: Sizes, seed: Int) {
  var trial = Trial(each(Voting.all), sizes, seed, true), timeline = Timeline()
  sender = trial.pick_address()
  expect trial.cluster.write(sender, "kiln", "hot", edit timeline) is :confirmed(_, _)
  for address in trial.addresses {
    if trial.rng.chance(0.5) { trial.cluster.strike(:crash(address)) }
    trial.cluster.repair(:replace(address))
    if trial.addresses.size > 1 {
      expect trial.cluster.read_kiln(address) == "hot"
    } else {
      expect trial.cluster.read(address, "kiln", edit timeline) == :refused(:catching_up)
    }
  }
}

const first = Address { building: 0, seat: 0 }
const second = Address { building: 1, seat: 0 }
const third = Address { building: 2, seat: 0 }

// Three buildings have a computer each. The first dies when only it has stored "doubtful".
fn with_a_write_in_doubt(scheme: Scheme) -> Cluster {
  var cluster = Cluster(scheme, majorities(3), [1, 1, 1], [Link.between(0, 1), Link.between(1, 2)])
  var timeline = Timeline([Interruption { after_turns: 7, outage: :crash(first) }])
  expect cluster.write(first, "kiln", "doubtful", edit timeline) == :in_doubt(:down)
  cluster
}

fn Cluster.read_kiln(edit self, sender: Address) -> Text {
  var timeline = Timeline()
  :found(entry) = @read(sender, "kiln", edit timeline) else panic("the read was refused")
  entry.text
}

test "a write that's in doubt never outranks a later one" {
  var cluster = with_a_write_in_doubt(each(Scheme.all)), timeline = Timeline()
  expect cluster.write(second, "kiln", "later", edit timeline) == :confirmed(2, 0)
  cluster.repair(:restart(first))
  expect cluster.read_kiln(first) == "later"
}

test "a write that's in doubt stays once it has been read" {
  var cluster = with_a_write_in_doubt(each(Scheme.all))
  expect cluster.read_kiln(second) == ""
  cluster.repair(:restart(first))
  expect cluster.read_kiln(first) == "doubtful"
  cluster.strike(:crash(first))
  expect cluster.read_kiln(second) == "doubtful"
}

// A write from the first of two buildings, which needs both. The second has turns 1, 3 and 5.
fn write_with_a_cut(after_turns: Size) -> WriteOutcome {
  road = Link.between(0, 1)
  var cluster = Cluster(each(Scheme.all), majorities(2), [1, 1], [road])
  var timeline = Timeline([
    Interruption { after_turns: 9, outage: :crash(first) },
    Interruption { after_turns, outage: :cut(road) },
    Interruption { after_turns: 8, outage: :crash(second) },
  ])
  cluster.write(first, "kiln", "hot", edit timeline)
}

test "an outage strikes at its own turn, wherever it's listed" {
  expect write_with_a_cut(3) == :refused(:too_few_votes(1, 2))
  expect write_with_a_cut(4) == :in_doubt(:too_few_votes(1, 2))
  expect write_with_a_cut(5) == :in_doubt(:too_few_votes(1, 2))
  expect write_with_a_cut(6) == :confirmed(2, 0)
}

test "a read can't show a write in doubt with less than a write quorum" {
  road = Link.between(0, 1)
  var cluster = Cluster(:ghosts, Quorums { read: 1, write: 2 }, [1, 1], [road])
  var timeline = Timeline([Interruption { after_turns: 5, outage: :cut(road) }])
  expect cluster.write(first, "kiln", "hot", edit timeline) == :in_doubt(:too_few_votes(1, 2))
  expect cluster.read(first, "kiln", edit timeline) == :refused(:too_few_to_settle(1, 2))
  expect cluster.read_kiln(second) == ""

  cluster.repair(:mend(road))
  expect cluster.read_kiln(second) == "hot"
}

test "a read quorum is enough once the schedule has been read, even after a reboot" {
  road = Link.between(0, 1)
  var cluster = Cluster(:ghosts, Quorums { read: 1, write: 2 }, [1, 1], [road])
  var timeline = Timeline([Interruption { after_turns: 5, outage: :cut(road) }])
  expect cluster.write(first, "kiln", "hot", edit timeline) is :in_doubt(_)
  cluster.repair(:mend(road))
  expect cluster.read_kiln(first) == "hot"

  cluster.strike(:cut(road))
  cluster.repair(:restart(second))
  expect cluster.read_kiln(second) == "hot"
}

test "a read that fails in its second round has still copied the mark" {
  road = Link.between(0, 1)
  var cluster = Cluster(:ghosts, Quorums { read: 1, write: 2 }, [1, 1], [road])

  // The first computer stores the schedule, and is cut off before it can mark it.
  var timeline = Timeline([Interruption { after_turns: 5, outage: :cut(road) }])
  expect cluster.write(second, "kiln", "hot", edit timeline) == :confirmed(2, 0)
  expect cluster.read(first, "kiln", edit timeline) == :refused(:too_few_to_settle(1, 2))

  cluster.repair(:mend(road))
  timeline = Timeline([Interruption { after_turns: 3, outage: :crash(second) }])
  expect cluster.read(second, "kiln", edit timeline) == :refused(:down)
  expect cluster.read_kiln(first) == "hot"
}

test "a confirmed write isn't lost while a dead disk has it, or a later one in doubt" {
  var cluster =
    Cluster(each(Scheme.all), majorities(3), [1, 1, 1], [Link.between(0, 1), Link.between(1, 2)])
  var timeline = Timeline()
  cluster.strike(:crash(first))
  expect cluster.write(second, "kiln", "hot", edit timeline) == :confirmed(2, 0)
  has_later = each(false, true)
  if has_later {
    cluster.repair(:restart(first))
    timeline = Timeline([Interruption { after_turns: 7, outage: :crash(first) }])
    expect cluster.write(first, "kiln", "doubtful", edit timeline) == :in_doubt(:down)
  }

  cluster.strike(:crash(third))
  cluster.repair(:replace(second))
  expect not cluster.has_lost_a_write()

  cluster.repair(:replace(third))
  expect cluster.has_lost_a_write() == not has_later
}

test "a write is lost even if an older one had the same words" {
  neighbor = Address { building: 0, seat: 1 }
  var cluster = Cluster(:ghosts, majorities(2), [2], []), timeline = Timeline()
  expect cluster.write(first, "kiln", "hot", edit timeline) == :confirmed(2, 0)
  cluster.strike(:crash(neighbor))
  expect cluster.write(first, "kiln", "hot", edit timeline) == :confirmed(1, 1)
  cluster.repair(:replace(first))
  expect cluster.has_lost_a_write()
}

test "a write in doubt isn't a confirmed one, even once it has been read" {
  var cluster = with_a_write_in_doubt(each(Scheme.all))
  cluster.repair(:restart(first))
  expect cluster.read_kiln(first) == "doubtful"
  for address in [first, second, third] { cluster.strike(:crash(address)) }
  for address in [first, second, third] { cluster.repair(:replace(address)) }
  expect cluster.network.has_stopped() and not cluster.has_lost_a_write()
}
