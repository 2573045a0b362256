// Why a sum along rows counts each once: at most one of a row's next rows leads on to any other.
part of feeds

proof fn only_one_counts(rows: [Text], times: Map<Text, Int>, chosen: Text?) {
  require every row in rows { number_for(times, row) == once_if(chosen == row) }
  decreases rows.size
  claim rows.sum(row => number_for(times, row))
    == if chosen is some(row) { rows.count_of(row) } else { 0 }

  if rows.size > 0 { only_one_counts(rows[..rows.size - 1], times, chosen) }
}

proof fn feeders_are_higher(found: Table, levels: Map<Text, Int>, first: Text, last: Text) {
  decreases max(number_for(levels, last), 0)
  claim if leads_to(found, levels, first, last) and first != last {
    number_for(levels, first) < number_for(levels, last)
  }

  if feeder_of(found, last) is some(feeder)
      and 0 <= number_for(levels, feeder) < number_for(levels, last) {
    feeders_are_higher(found, levels, first, feeder)
  }
}

proof fn upstream_counts_once(
  found: Table,
  levels: Map<Text, Int>,
  deepest: Int,
  next: Map<Text, List<Text>>,
  counted: Text,
  times: Map<Text, Int>,
  row: Text,
) {
  require are_levels(found, levels, deepest), lists_next_rows(found, :upstream, next)
  require are_counts(next, counted, times)
  decreases number_for(levels, row)
  claim number_for(times, row) == once_if(leads_to(found, levels, counted, row))

  prove every other in listed(next, row) { feeder_of(found, row) == other } by {
    prove listed(next, row).count_of(other) > 0
  }

  if feeder_of(found, row) is some(feeder) {
    upstream_counts_once(found, levels, deepest, next, counted, times, feeder)
    feeders_are_higher(found, levels, counted, feeder)
    only_one_counts(
      listed(next, row),
      times,
      if leads_to(found, levels, counted, feeder) { feeder } else { none },
    )
  }
}

// The row that `first` feeds directly on the way to `last`, if it leads there.
spec fn branch_toward(found: Table, levels: Map<Text, Int>, first: Text, last: Text) -> Text? {
  decreases max(number_for(levels, last), 0)
  claim if result is some(branch) {
    feeder_of(found, branch) == first and number_for(levels, first) < number_for(levels, last)
  }

  claim leads_to(found, levels, first, last) == (first == last or result is not none)

  feeder = try feeder_of(found, last)
  if not 0 <= number_for(levels, feeder) < number_for(levels, last) { return none }
  if feeder == first { last } else { branch_toward(found, levels, first, feeder) }
}

proof fn only_one_branch_leads_there(
  found: Table,
  levels: Map<Text, Int>,
  deepest: Int,
  first: Text,
  branch: Text,
  last: Text,
) {
  require are_levels(found, levels, deepest), feeder_of(found, branch) == first
  decreases number_for(levels, last)
  claim leads_to(found, levels, branch, last)
    == (branch_toward(found, levels, first, last) == branch)

  if feeder_of(found, last) is some(feeder) {
    only_one_branch_leads_there(found, levels, deepest, first, branch, feeder)
  }
}

proof fn downstream_counts_once(
  found: Table,
  levels: Map<Text, Int>,
  deepest: Int,
  next: Map<Text, List<Text>>,
  counted: Text,
  times: Map<Text, Int>,
  row: Text,
) {
  require are_levels(found, levels, deepest), lists_next_rows(found, :downstream, next)
  require are_counts(next, counted, times)
  decreases deepest - number_for(levels, row)
  claim number_for(times, row) == once_if(leads_to(found, levels, row, counted))

  chosen = branch_toward(found, levels, row, counted)
  prove every branch in listed(next, row) {
    number_for(times, branch) == once_if(chosen == branch)
  } by {
    prove listed(next, row).count_of(branch) > 0
    downstream_counts_once(found, levels, deepest, next, counted, times, branch)
    only_one_branch_leads_there(found, levels, deepest, row, branch, counted)
  }

  only_one_counts(listed(next, row), times, chosen)
}
