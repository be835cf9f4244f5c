// Lemmas for the claims in overtime.stet.
part of overtime

proof fn sum_by_keys(seconds: Map<Text, Int>, jobs: [Text]) {
  require jobs.all_distinct(job => job)
  require every job, _ in seconds { jobs.has(job) }
  claim seconds.values().sum() == jobs.sum(job => seconds.get(job) else 0)

  sum_by_rows_or_columns(
    seconds.entry_list(),
    jobs,
    (entry, job) => if entry.key == job { entry.value } else { 0 },
    entry => entry.value,
    job => seconds.get(job) else 0,
  )
}

proof fn gains_add_up(
  before: Map<Text, Int>,
  after: Map<Text, Int>,
  slice: TimeSlice,
  slices: [TimeSlice],
  rush_jobs: Set<Text>,
  late_jobs: Set<Text>,
) {
  require every job, _ in before { rush_jobs.has(job) }
  require every job, _ in after { rush_jobs.has(job) }
  require every job in rush_jobs {
    delay_gained(job, slice, slices, late_jobs, :down)
      <= (after.get(job) else 0) - (before.get(job) else 0)
      <= delay_gained(job, slice, slices, late_jobs, :up)
  }

  claim rush_jobs.keys().sum(job => delay_gained(job, slice, slices, late_jobs, :down))
    <= after.values().sum() - before.values().sum()
    <= rush_jobs.keys().sum(job => delay_gained(job, slice, slices, late_jobs, :up))

  sum_by_keys(before, rush_jobs.keys())
  sum_by_keys(after, rush_jobs.keys())
}
