// How the volume does the jobs that a salvage hands out.

part of repair

fn Volume.step_salvage(edit self, budget: Budget) -> Progress {
  var reads = 0, found = List<Finding>()
  while reads < budget and @salvage.is_running() {
    if @salvage.read_next(@inodes, @blocks, @tables) is some(job) { @do_job(job, edit found) }
    reads += 1
  }

  Progress { reads, findings: found }
}

fn Volume.do_job(edit self, job: Job, edit found: List<Finding>) {
  match job {
    :remove_name(directory, name) => @remove_dead_name(directory, name, edit found)
    :adopt(file) => @adopt(file, edit found) catch refusal { found.push(:left(file, refusal)) }
    :put_back(owner, block) => @blocks.put_back(@inodes, owner, block)
    :report(finding) => found.push(finding)
  }
}

fn Volume.remove_dead_name(edit self, directory: Node, name: Str, edit found: List<Finding>) {
  @remove_entry(directory, name)
  found.push(:name_removed(directory, name))
}

fn Volume.adopt(edit self, file: Node, edit found: List<Finding>) fails Refusal {
  (directory, name) = (@salvage.directory, "{file}")

  // A dead name has to go anyway, so it isn't in the way just because its turn hasn't come.
  if @inodes.directory(directory).entries.get(name) is some(other) and not @exists(other) {
    @remove_dead_name(directory, name, edit found)
  }

  @link(directory, name, file)
  found.push(:adopted(file))
}
