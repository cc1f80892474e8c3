// Plays a scenario's steps under one way of voting.
import ./cluster { Cluster, ReadOutcome, WriteOutcome }
import ./network { Address, Outage, Repair, only_recovery_helps }
import ./node { Scheme }
import ./quorums { Quorums }
import ./replica { Slot }
import ./scenario { Action, Operation, Scenario, Step }
import ./timeline { Timeline }

// How a write or a read ended. No other step has an outcome.
pub type Outcome = write(WriteOutcome) | read(ReadOutcome)

pub fn Outcome.succeeded(self) -> Bool { self is :write(:confirmed(_, _)) | :read(:found(_)) }

// Whether a cluster that had stopped still has, and has confirmed nothing more.
spec fn keeps_its_stop(now: Cluster, before: Cluster) -> Bool {
  not before.network.is_stopped()
    or (now.network.is_stopped()
      and every slot: Slot { now.confirmed.get(slot) == before.confirmed.get(slot) })
}

fn strike_all(edit cluster: Cluster, outages: [Outage]) {
  claim keeps_its_stop(cluster, old cluster)
  claim every outage: Outage {
    cluster.network.suffers(outage)
      == (outages.has(outage) or (old cluster.network).suffers(outage))
  }

  for outage in outages { cluster.strike(outage) }
  proof only_recovery_helps(cluster.network, old cluster.network)
}

fn repair_all(edit cluster: Cluster, repairs: [Repair]) {
  claim keeps_its_stop(cluster, old cluster)
  claim every outage: Outage {
    cluster.network.suffers(outage)
      == ((old cluster.network).suffers(outage)
        and every repair in repairs { not repair.ends(outage) })
  }

  for repair in repairs { cluster.repair(repair) }
}

spec fn asks_for(operation: Operation, sender: Address, furnace: Str, timeline: Timeline) -> Bool {
  sender == operation.sender
    and furnace == operation.furnace
    and timeline.turns == 0
    and timeline.plan == operation.interruptions
}

fn perform(edit cluster: Cluster, action: Action) -> Outcome? {
  claim cluster.network.quorums == old cluster.network.quorums
  claim keeps_its_stop(cluster, old cluster)
  claim if (old cluster.network).is_stopped() and result is some(ended) { not ended.succeeded() }
  claim every outage: Outage {
    cluster.network.suffers(outage) == action.leaves(outage, (old cluster.network).suffers(outage))
  }

  // The operation is the one that the step asks for.
  claim before Cluster.write(_, sender, furnace, text, timeline) {
    action is :write(operation, schedule)
      and text == schedule
      and asks_for(operation, sender, furnace, timeline)
  }

  claim before Cluster.read(_, sender, furnace, timeline) {
    action is :read(operation) and asks_for(operation, sender, furnace, timeline)
  }

  var timeline = Timeline(action.interruptions())
  outcome: Outcome? = match action {
    :write(operation, schedule) => {
      written = cluster.write(operation.sender, operation.furnace, schedule, edit timeline)
      proof only_recovery_helps(cluster.network, old cluster.network)
      :write(written)
    }
    :read(operation) => {
      read = cluster.read(operation.sender, operation.furnace, edit timeline)
      proof only_recovery_helps(cluster.network, old cluster.network)
      :read(read)
    }
    :strike(outages) => {
      strike_all(edit cluster, outages)
      none
    }
    :repair(repairs) => {
      repair_all(edit cluster, repairs)
      none
    }
  }

  strike_all(edit cluster, timeline.leftovers())
  outcome
}

pub type Fate = working | never_worked | stopped(line_number: Size)

// One way of voting, and what has come of it so far.
pub type Run { pub readonly cluster: Cluster, pub readonly fate: Fate }
  claim (@fate is :working) == not @cluster.network.is_stopped()
  claim if @fate is :never_worked {
    every slot: Slot { @cluster.confirmed.get(slot) is none }
  }

fn Run.new(scenario: Scenario, scheme: Scheme, quorums: Quorums) -> Run {
  cluster = Cluster(scheme, quorums, scenario.sizes(), scenario.links)
  Run { fate: if cluster.network.has_stopped() { :never_worked } else { :working }, cluster }
}

pub fn Run.with_ghosts(scenario: Scenario, quorums: Quorums) -> Run {
  Run(scenario, :ghosts, quorums)
}

// This has no ghosts, and keeps its majorities whatever quorums the scenario chooses.
pub fn Run.plain_majority(scenario: Scenario) -> Run {
  Run(scenario, :majority, Quorums.majority(scenario.sizes().sum()))
}

pub fn Run.advance(edit self, step: Step) -> Outcome? {
  // No read or write succeeds after the step at which the run is said to have stopped.
  claim if old @fate is :stopped(_) and result is some(ended) { not ended.succeeded() }

  claim if old @fate is :stopped(_) { @fate == old @fate }
  claim @fate == old @fate or @fate == :stopped(step.lines[0].number)

  outcome = perform(edit @cluster, step.action)
  if @fate is :working and @cluster.network.has_stopped() { @fate = :stopped(step.lines[0].number) }
  outcome
}
