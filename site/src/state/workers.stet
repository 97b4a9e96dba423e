// Lets a job that found no worker wait until there's one to be had. A browser doesn't say when that
// is, but another job's end shows it.

// This is a count and not a flag, so that a job can tell whether any has ended since it began.
pub var jobs_done = 0

pub fn note_job_done() { @jobs_done += 1 }
