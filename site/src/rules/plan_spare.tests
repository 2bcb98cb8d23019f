import ./worlds { plan_of }

test "the jobs that are removed are those that were listed as spare" {
  var plan = plan_of(small_settings)
  ids = [0, 1, 2].map(_ => plan.type_job(["Linux", "FITS"]))
  plan.set_pinned(ids[1], true)
  expect plan.spare_jobs(job_times(plan.space, plan.jobs)).map(job => job.id) == [ids[0], ids[2]]
  plan.remove_spare_jobs()
  expect plan.jobs.map(job => job.id) == [ids[1]]
}
