// A plain model of the README's rules, with no messages, version counter or hosts, to compare the
// program with. It shares the program's types for inputs and outcomes, but none of its code.
import random
import ./cluster { Obstacle, WriteOutcome }
import ./network { Address, Outage }
import ./quorums { Quorums }
import ./timeline { Interruption }

// The layouts that tests draw: the number of computers in each building.
pub type Seats = Int where 1 <= it <= 4
pub type Sizes = List<Seats> where 1 <= it.size <= 4

pub fn majorities(computers: Size) -> Quorums {
  Quorums { read: computers / 2 + 1, write: computers / 2 + 1 }
}

// Any pair that's allowed may come up, but most have the smallest read quorum for their writes.
pub fn draw_quorums(computers: Size, edit rng: random.Rng) -> Quorums {
  write = rng.between(computers / 2 + 1, computers)
  least = computers - write + 1
  Quorums { read: if rng.chance(0.7) { least } else { rng.between(least, computers) }, write }
}

// `text` is empty if the furnace has no schedule.
pub type Reading = found(text: Text) | refused(Obstacle)

data Write { furnace: Text, text: Text }

pub type Model {
  has_ghosts: Bool,
  pub readonly quorums: Quorums,
  building_of: List<Size>,
  is_linked: List<List<Bool>>,
  links: Set<(Int, Int)> = Set(),  // working or not
  is_running: List<Bool>,
  may_write: List<Bool>,
  may_read: List<Bool>,
  is_spare: List<Bool>,       // until its first vote
  writes: List<Write>,        // those that weren't refused, in order
  confirmed: List<Int> = [],  // the positions in `writes` of those that were confirmed
  has_seen: List<Set<Int>>,   // for each computer, the positions in `writes` that have reached it
  marks: List<Set<Int>>,      // and those that it knows to be settled
}

// Computers are numbered through the buildings in order. There are no links at first.
pub fn Model.new(has_ghosts: Bool, quorums: Quorums, sizes: [Size]) -> Model {
  var building_of = List<Size>()
  for building, size in sizes { building_of.grow_by(size, building) }
  everyone = List.filled(building_of.size, true)
  Model {
    has_ghosts,
    quorums,
    building_of,
    is_linked: List.filled(sizes.size, List.filled(sizes.size, false)),
    is_running: everyone,
    may_write: everyone,
    may_read: everyone,
    is_spare: List.filled(building_of.size, false),
    writes: [],
    has_seen: List.filled(building_of.size, Set<Int>()),
    marks: List.filled(building_of.size, Set<Int>()),
  }
}

pub fn Model.buildings(self) -> Int { @is_linked.size }

pub fn Model.computers(self) -> List<Int> {
  List.filled_by(@building_of.size, computer => computer)
}

fn Model.housed_with(self, computer: Int) -> List<Int> {
  @computers().filter(other => @building_of[other] == @building_of[computer])
}

fn Model.within_reach(self, computer: Int) -> List<Int> {
  var reached: List<Int> = [@building_of[computer]]
  for _ in @is_linked {
    for building, row in @is_linked {
      if reached.any(other => row[other]) { reached.push_unique(building) }
    }
  }

  @computers().filter(other => reached.has(@building_of[other]))
}

fn Model.has_voting_neighbor(self, computer: Int) -> Bool {
  @housed_with(computer).any(other => @may_write[other])
}

pub fn Model.has_ghost(self, computer: Int) -> Bool {
  @has_ghosts and not @is_running[computer] and @has_voting_neighbor(computer)
}

pub fn Model.is_down(self, computer: Int) -> Bool { not @is_running[computer] }

pub fn Model.is_catching_up(self, computer: Int) -> Bool {
  @is_running[computer] and not @may_read[computer]
}

// In the report's words.
pub fn Model.standing(self, computer: Int) -> Text {
  if @may_read[computer] { return "caught up" }
  if @may_write[computer] { return "voting on writes, not caught up" }
  if @is_running[computer] { return "running, no vote yet" }
  if not @has_ghost(computer) { return "dead" }
  "dead, ghost on c{@housed_with(computer).filter(other => @may_write[other])[0]}"
}

pub fn Model.readers(self, from: Int) -> Int {
  @within_reach(from).count(other => @may_read[other])
}

pub fn Model.writers(self, from: Int) -> Int {
  @within_reach(from).count(other => @may_write[other])
}

pub fn Model.ghosts(self, from: Int) -> Int {
  @within_reach(from).count(other => @has_ghost(other))
}

fn Model.seen_by(self, computers: [Int]) -> Set<Int> {
  var seen = Set<Int>()
  for computer in computers { seen.add_all(@has_seen[computer]) }
  seen
}

fn Model.marked_by(self, computers: [Int]) -> Set<Int> {
  var marked = Set<Int>()
  for computer in computers { marked.add_all(@marks[computer]) }
  marked
}

fn Model.latest_seen_by(self, computers: [Int], furnace: Str) -> Int? {
  @seen_by(computers).keys().filter(write => @writes[write].furnace == furnace).max()
}

// Whether the computer has marked the newest schedule that it holds for the furnace.
pub fn Model.has_mark(self, computer: Int, furnace: Str) -> Bool {
  @latest_seen_by([computer], furnace) is some(write) and @marks[computer].has(write)
}

fn Model.settle(edit self, from: Int, write: Int) {
  for computer in @within_reach(from) {
    if @is_running[computer] { @marks[computer].add(write) }
  }
}

fn Model.give_vote(edit self, computer: Int) {
  @may_write[computer] = true
  @is_spare[computer] = false
}

fn Model.recover_from_neighbors(edit self) {
  for computer in @computers()
      .filter(each_one => @is_running[each_one] and not @may_write[each_one]) {
    running = @housed_with(computer).filter(other => @is_running[other])
    has_every_disk = running.filter(other => not @is_spare[other]) == @housed_with(computer)
    may_vote = if @has_ghosts {
      has_every_disk or @has_voting_neighbor(computer)
    } else {
      not @is_spare[computer]
    }

    if may_vote {
      @has_seen[computer] = @seen_by(running)
      @marks[computer] = @marked_by(running)
      @give_vote(computer)
    }
  }
}

// A spare may vote if those that it can't copy from are too few to have confirmed a write.
fn Model.recover_spares(edit self) {
  before = self
  for computer in @computers().filter(each_one => @is_running[each_one] and @is_spare[each_one]) {
    writers = @within_reach(computer).filter(other => before.may_write[other])
    if @computers().count(other => not writers.has(other)) < @quorums.write {
      @has_seen[computer].add_all(before.seen_by(writers))
      @marks[computer].add_all(before.marked_by(writers))
      @give_vote(computer)
    }
  }
}

// They all catch up at once, so none copies from another that has only just got its vote.
fn Model.catch_up(edit self) {
  before = self
  for computer in @computers().filter(each_one => @is_catching_up(each_one)) {
    writers = @within_reach(computer).filter(other => before.may_write[other])
    if writers.size >= @quorums.read {
      @has_seen[computer].add_all(before.seen_by(writers))
      @marks[computer].add_all(before.marked_by(writers))
      @give_vote(computer)
      @may_read[computer] = true
    }
  }
}

fn Model.recover(edit self) {
  @recover_from_neighbors()
  @catch_up()
  if @is_spare.has(true) {
    @recover_spares()
    @recover_from_neighbors()
    @catch_up()
  }
}

pub fn Model.crash(edit self, computer: Int) {
  @is_running[computer] = false
  @may_write[computer] = false
  @may_read[computer] = false
  @recover()
}

pub fn Model.restart(edit self, computer: Int) {
  @crash(computer)
  @is_running[computer] = true
  @recover()
}

pub fn Model.replace(edit self, computer: Int) {
  @crash(computer)
  @has_seen[computer] = Set()
  @marks[computer] = Set()
  @is_spare[computer] = true
  @restart(computer)
}

pub fn Model.set_link(edit self, a: Int, b: Int, is_working: Bool) {
  @links.add((a, b))
  @is_linked[a][b] = is_working
  @is_linked[b][a] = is_working
  @recover()
}

fn Model.computer_at(self, address: Address) -> Int {
  @building_of.count(building => building < address.building) + address.seat
}

pub fn Model.strike(edit self, outage: Outage) {
  match outage {
    :crash(address) => @crash(@computer_at(address))
    :cut(link) => @set_link(link.low, link.high, false)
  }
}

// A read or a write that's under way, and the number of turns that it has had.
data Attempt {
  from: Int,
  is_read: Bool,
  plan: List<Interruption>,
  turns: Int = 0,
  has_seen_mark: Bool = false,
}

data Quorum { voters: List<Int> = [], ghosts: Size = 0 }

// Fails with an Obstacle unless the round gets the votes. `carried` is a position in `writes`.
fn Model.round(edit self, edit attempt: Attempt, needed: Size, carried: Int? = none) -> Quorum {
  var quorum = Quorum {}
  for building in 0..@buildings() {
    for planned in attempt.plan {
      if planned.after_turns == attempt.turns { @strike(planned.outage) }
    }

    attempt.turns += 1
    if @is_down(attempt.from) { fail Obstacle.down }
    for computer in @within_reach(attempt.from).filter(other => @building_of[other] == building) {
      if @is_running[computer] and carried is some(write) {
        @has_seen[computer].add(write)
        if attempt.has_seen_mark { @marks[computer].add(write) }
      }

      may_vote = if attempt.is_read { @may_read[computer] } else { @may_write[computer] }
      if may_vote { quorum.voters.push(computer) }
      if not attempt.is_read and @has_ghost(computer) { quorum.ghosts += 1 }
    }
  }

  votes = quorum.voters.size + quorum.ghosts
  if votes < needed { fail Obstacle.too_few_votes(votes, needed) }
  quorum
}

fn Model.finish(edit self, attempt: Attempt) {
  for planned in attempt.plan {
    if planned.after_turns >= attempt.turns { @strike(planned.outage) }
  }
}

fn Model.try_write(edit self, edit attempt: Attempt, write: Write) -> WriteOutcome {
  for _ in 0..2 {
    _ = @round(edit attempt, @quorums.write) catch obstacle { return :refused(obstacle) }
  }

  @writes.push(write)
  quorum = @round(edit attempt, @quorums.write, @writes.size - 1) catch obstacle {
    return :in_doubt(obstacle)
  }

  @confirmed.push(@writes.size - 1)
  @settle(attempt.from, @writes.size - 1)
  :confirmed(quorum.voters.size, quorum.ghosts)
}

pub fn Model.write(
  edit self,
  sender: Address,
  furnace: Str,
  text: Str,
  plan: [Interruption],
) -> WriteOutcome {
  var attempt = Attempt { from: @computer_at(sender), is_read: false, plan }
  outcome = @try_write(edit attempt, Write { furnace, text })
  @finish(attempt)
  outcome
}

fn Model.try_read(edit self, edit attempt: Attempt, furnace: Str) -> Reading {
  if @is_catching_up(attempt.from) { return :refused(:catching_up) }
  quorum = @round(edit attempt, @quorums.read) catch obstacle { return :refused(obstacle) }
  latest = @latest_seen_by(quorum.voters, furnace)
  attempt.has_seen_mark = latest is some(write) and @marked_by(quorum.voters).has(write)
  needed = if latest is none or attempt.has_seen_mark {
    @quorums.read
  } else {
    max(@quorums.read, @quorums.write)
  }

  _ = @round(edit attempt, needed, latest) catch obstacle {
    if obstacle is :too_few_votes(votes, _) and needed != @quorums.read {
      return :refused(:too_few_to_settle(votes, needed))
    }

    return :refused(obstacle)
  }

  write = latest else return :found("")
  @settle(attempt.from, write)
  :found(@writes[write].text)
}

pub fn Model.read(edit self, sender: Address, furnace: Str, plan: [Interruption]) -> Reading {
  var attempt = Attempt { from: @computer_at(sender), is_read: true, plan }
  outcome = @try_read(edit attempt, furnace)
  @finish(attempt)
  outcome
}

// Restarts every dead computer and mends every link of a copy, and then asks each computer in turn.
pub fn Model.has_stopped(self) -> Bool {
  var repaired = copy self
  for computer in @computers().filter(each_one => @is_down(each_one)) { repaired.restart(computer) }
  for (a, b) in @links {
    if not @is_linked[a][b] { repaired.set_link(a, b, true) }
  }

  for from in @computers() {
    var reading = Attempt { from, is_read: true, plan: [] }
    if repaired.try_read(edit reading, "unused") is :found(_) { return false }
    var writing = Attempt { from, is_read: false, plan: [] }
    write = Write { furnace: "unused", text: "any" }
    if repaired.try_write(edit writing, write) is :confirmed(_, _) { return false }
  }

  true
}

pub fn Model.has_lost_a_write(self) -> Bool {
  @confirmed.any(write => {
    not (@latest_seen_by(@computers(), @writes[write].furnace) is some(held) and held >= write)
  })
}
