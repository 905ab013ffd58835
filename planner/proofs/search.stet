// A plan that makes do with less scratch space than a job has still carries out that job.

part of search

spec fn can_try(machine: Machine, job: Job) -> Bool {
  job.is_proper(machine) and job.is_aligned_for(machine)
}

spec fn is_right(machine: Machine, job: Job, found: Attempt?) -> Bool {
  if found is some(made) { carries_out(machine, job, made.plan) }
}
