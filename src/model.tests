// A plain model of who may vote, with no messages and no replicas, to compare the cluster with.

pub type Model {
  has_ghosts: Bool,
  building_of: List<Size>,
  is_linked: List<List<Bool>>,
  is_running: List<Bool>,
  may_write: List<Bool>,
  may_read: List<Bool>,
}

// Computers are numbered through the buildings in order. There are no links at first.
pub fn Model.new(has_ghosts: Bool, sizes: [Size]) -> Model {
  var building_of = List<Size>()
  for building, size in sizes { building_of.grow_by(size, building) }
  everyone = List.filled(building_of.size, true)
  Model {
    has_ghosts,
    building_of,
    is_linked: List.filled(sizes.size, List.filled(sizes.size, false)),
    is_running: everyone,
    may_write: everyone,
    may_read: everyone,
  }
}

fn Model.computers(self) -> List<Int> { List.filled_by(@building_of.size, computer => computer) }

fn Model.housed_with(self, computer: Int) -> List<Int> {
  @computers().filter(other => @building_of[other] == @building_of[computer])
}

fn Model.within_reach(self, computer: Int) -> List<Int> {
  var reached: List<Int> = [@building_of[computer]]
  for _ in @is_linked {
    for building, row in @is_linked {
      if reached.any(other => row[other]) { reached.push_unique(building) }
    }
  }

  @computers().filter(other => reached.has(@building_of[other]))
}

pub fn Model.is_majority(self, votes: Int) -> Bool { 2 * votes > @building_of.size }

fn Model.has_voting_neighbor(self, computer: Int) -> Bool {
  @housed_with(computer).any(other => @may_write[other])
}

pub fn Model.has_ghost(self, computer: Int) -> Bool {
  @has_ghosts and not @is_running[computer] and @has_voting_neighbor(computer)
}

pub fn Model.is_down(self, computer: Int) -> Bool { not @is_running[computer] }

pub fn Model.is_catching_up(self, computer: Int) -> Bool {
  @is_running[computer] and not @may_read[computer]
}

pub fn Model.readers(self, from: Int) -> Int {
  @within_reach(from).count(other => @may_read[other])
}

pub fn Model.writers(self, from: Int) -> Int {
  @within_reach(from).count(other => @may_write[other])
}

pub fn Model.ghosts(self, from: Int) -> Int {
  @within_reach(from).count(other => @has_ghost(other))
}

fn Model.recover(edit self) {
  for computer in @computers().filter(each_one => @is_running[each_one]) {
    is_whole = @housed_with(computer).all(other => @is_running[other])
    if not @has_ghosts or is_whole or @has_voting_neighbor(computer) { @may_write[computer] = true }
  }

  for computer in @computers().filter(each_one => @is_running[each_one]) {
    if @is_majority(@writers(computer)) {
      @may_write[computer] = true
      @may_read[computer] = true
    }
  }
}

pub fn Model.crash(edit self, computer: Int) {
  @is_running[computer] = false
  @may_write[computer] = false
  @may_read[computer] = false
  @recover()
}

pub fn Model.restart(edit self, computer: Int) {
  @crash(computer)
  @is_running[computer] = true
  @recover()
}

pub fn Model.set_link(edit self, a: Int, b: Int, is_working: Bool) {
  @is_linked[a][b] = is_working
  @is_linked[b][a] = is_working
  @recover()
}
