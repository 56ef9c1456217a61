// What each cause does to the files in the list.
import ./causes { Cause }
import ./names { Owner }
import ./preview { Change }

// The maps say how many of the cause's files each name stops owning, and starts to.
pub data Tally {
  cause: Cause,
  file_count: Int = 0,
  lost: Map<Owner, Int> = Map(),
  gained: Map<Owner, Int> = Map(),
}

// Returns one for each cause. The one with the most files is first, and ties go by kind and line.
pub fn by_cause(changes: [Change]) -> List<Tally> {
  // Each file is counted under exactly one cause, so the counts add up.
  claim every change in changes { result.any(tally => tally.cause == change.cause) }
  claim result.all_distinct(tally => tally.cause)
  claim every tally in result {
    0 < tally.file_count == changes.count(change => change.cause == tally.cause)
  }

  claim result.sum(tally => tally.file_count) == changes.size

  var tallies = Map<Cause, Tally>()
  for at, change in changes {
    invariant every cause, tally in tallies {
      tally.cause == cause
        and 0 < tally.file_count == changes[..at].count(done => done.cause == cause)
    }

    invariant every done in changes[..at] { tallies.has(done.cause) }
    invariant tallies.values().sum(tally => tally.file_count) == at

    tallies.get_or_insert_by(change.cause, () => Tally { cause: change.cause }).add(change)
  }

  tallies.values()
    .sorted_by(tally => (-tally.file_count, Int(tally.cause.kind), tally.cause.source.line_number))
}

fn Tally.add(edit self, change: Change) {
  claim @cause == old @cause and @file_count == old @file_count + 1

  @file_count += 1
  for owner in change.was {
    if not change.now.has(owner) { @lost.increment(owner) }
  }

  for owner in change.now {
    if not change.was.has(owner) { @gained.increment(owner) }
  }
}

// The name with the most files is first, and ties are in byte order.
pub fn ranked(file_counts: Map<Owner, Int>) -> List<Owner> {
  file_counts.keys().sorted_by(owner => (-file_counts[owner], owner[..]))
}
