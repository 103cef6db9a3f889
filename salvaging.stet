// How the volume does the jobs that a salvage hands out.

part of repair

fn Volume.step_salvage(edit self, budget: Budget) -> Progress {
  var reads = 0, found = List<Finding>()
  while reads < budget and @salvage.is_running() {
    if @salvage.read_next(@inodes) is some(job) { @do_job(job, edit found) }
    reads += 1
  }

  Progress { reads, findings: found }
}

fn Volume.do_job(edit self, job: Job, edit found: List<Finding>) {
  match job {
    :remove_name(directory, name) => {
      @remove_entry(directory, name)
      found.push(:name_removed(directory, name))
    }
  }
}
