// Puts into words how an operation ended, and that a way of voting has stopped for good.
import ./cluster { Obstacle, ReadOutcome, WriteOutcome }
import ./run { Outcome, Run }

fn describe_votes(votes: Size, needed: Size) -> Text {
  "{votes.with_noun("vote", "votes")}, {needed} needed"
}

fn describe_obstacle(obstacle: Obstacle) -> Text {
  match obstacle {
    :down => "that computer is down"
    :catching_up => "that computer hasn't caught up"
    :too_few_votes(votes, needed) => describe_votes(votes, needed)
    :too_few_to_settle(votes, needed) => "{describe_votes(votes, needed)} to settle the schedule"
  }
}

fn describe_write(outcome: WriteOutcome) -> Text {
  match outcome {
    :confirmed(copies, 0) => "confirmed by {copies.with_noun("copy", "copies")}"
    :confirmed(copies, ghosts) => {
      "confirmed by {copies.with_noun("copy", "copies")} and {ghosts.with_noun("ghost", "ghosts")}"
    }
    :refused(obstacle) => "refused: {describe_obstacle(obstacle)}"
    :in_doubt(obstacle) => "in doubt: {describe_obstacle(obstacle)}"
  }
}

fn describe_read(outcome: ReadOutcome) -> Text {
  match outcome {
    :found(entry) if entry.version == 0 => "found no schedule"
    :found(entry) => "found \"{entry.text}\""
    :refused(obstacle) => "refused: {describe_obstacle(obstacle)}"
  }
}

pub fn describe_outcome(outcome: Outcome) -> Text {
  match outcome {
    :write(write) => describe_write(write)
    :read(read) => describe_read(read)
  }
}

// This is empty unless the run has stopped.
pub fn closing_line(run: Run, label: Str) -> Text {
  // A confirmed write is never lost without a word.
  claim if run.cluster.has_lost_a_write() { result.ends_with(", and lost a confirmed write\n") }

  :stopped(line_number) = run.fate else return ""
  loss = if run.cluster.has_lost_a_write() { ", and lost a confirmed write" } else { "" }
  "{label}: stopped for good at line {line_number}{loss}\n"
}

pub fn with_closing(totals: Str, closing: Str) -> Text {
  if closing.is_empty() { totals } else { "{totals}\n{closing}" }
}
