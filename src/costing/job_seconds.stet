// Seconds that are kept for each job, by its name.

pub fn add_seconds(edit totals: Map<Text, Int>, more: Map<Text, Int>) {
  claim every job: Text {
    (totals.get(job) else 0) == ((old totals).get(job) else 0) + (more.get(job) else 0)
  }

  claim every job: Text { totals.has(job) == ((old totals).has(job) or more.has(job)) }
  claim totals.values().sum() == (old totals).values().sum() + more.values().sum()

  for job, seconds in more { totals.get_or_insert(job, 0) += seconds }
}

pub proof fn sum_by_keys(seconds: Map<Text, Int>, jobs: [Text]) {
  require jobs.all_distinct(job => job)
  require every job, _ in seconds { jobs.has(job) }
  claim seconds.values().sum() == jobs.sum(job => seconds.get(job) else 0)

  sum_by_rows_or_columns(
    seconds.entry_list(),
    jobs,
    (entry, job) => if entry.key == job { entry.value } else { 0 },
    entry => entry.value,
    job => seconds.get(job) else 0,
  )
}
