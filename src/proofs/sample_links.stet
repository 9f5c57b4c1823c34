// Why a sample's links lead back through just its own rounds, however the log grows.
part of sample_log

// `later` has the last of the rounds, from the latest back, and the one before those is at `start`.
spec fn is_partly_read(
  log: [[Int; 3]],
  start: Int,
  number: Int,
  rounds: [Round],
  later: [Round],
) -> Bool {
  later.size < rounds.size
    and are_at(log, start, number, rounds[..rounds.size - later.size])
    and every at, round in later { rounds[rounds.size - 1 - at] == round }
}

proof fn stay_at(log: [[Int; 3]], longer: [[Int; 3]], start: Int, number: Int, rounds: [Round]) {
  require log.is_prefix_of(longer), are_at(log, start, number, rounds)
  claim are_at(longer, start, number, rounds)

  if rounds.size > 1 {
    stay_at(log, longer, log[start][2], number, rounds[..rounds.size - 1])
  }
}

proof fn links_round(catalog: Catalog, was: Catalog, number: Whole, round: Round) {
  spec (log, end) = (catalog.log.items, was.log.items.size)

  require was.log.items.is_prefix_of(log)
  require identical(catalog.sample_starts.values, was.sample_starts.values.with_entry(number, end))
  require match was.sample_starts.values.get(number) {
    some(earlier) => log.get(end) == [number, 0, earlier] and is_at(log, end + 1, number, round)
    none => is_at(log, end, number, round)
  }

  claim adds_round(catalog, was, number, round)

  prove every sample: Sample {
    if is_saved(was, sample) {
      has_rounds(
        catalog,
        sample.number,
        if sample.number == number { sample.rounds + [round] } else { sample.rounds },
      )
    }
  } by {
    if is_saved(was, sample) and was.sample_starts.values.get(sample.number) is some(start) {
      stay_at(was.log.items, log, start, sample.number, sample.rounds)
    }
  }
}
