// How the volume does the jobs that a salvage hands out.

part of repair

// Splitting a run shifts the later ones along its file's list. A step ends early once it has
// shifted this many for each read of its budget, so that a badly scattered file can't multiply that
// pause.
const shifts_per_read = 256

fn Volume.step_salvage(edit self, budget: Budget) -> Progress {
  var reads = 0, shifted = 0, found = List<Finding>()
  while reads < budget and shifted / shifts_per_read < budget and @salvage.is_running() {
    if @salvage.read_next(@inodes, @blocks, @tables) is some(job) {
      shifted += @do_job(job, edit found)
    }

    reads += 1
  }

  Progress { reads, findings: found }
}

// Returns how many runs it shifted.
fn Volume.do_job(edit self, job: Job, edit found: List<Finding>) -> Int {
  match job {
    :remove_name(directory, name) => @remove_dead_name(directory, name, edit found)
    :adopt(file) => @adopt(file, edit found) catch refusal { found.push(:left(file, refusal)) }
    :put_back(owner, block) => @blocks.put_back(@inodes, owner, block, block)
    :move(owner, block, run) => return @move_block(owner, block, run)
    :report(finding) => found.push(finding)
  }

  0
}

fn Volume.remove_dead_name(edit self, directory: Node, name: Str, edit found: List<Finding>) {
  @remove_entry(directory, name)
  found.push(:name_removed(directory, name))
}

fn Volume.adopt(edit self, file: Node, edit found: List<Finding>) fails Refusal {
  (directory, name) = (@salvage.directory, "{file}")

  // A dead name has to go anyway, so it isn't in the way just because its turn hasn't come.
  if @inodes.directory(directory).entries.get(name) is some(other) and not @exists(other) {
    @remove_dead_name(directory, name, edit found)
  }

  @link(directory, name, file)
  found.push(:adopted(file))
}

// Moves an owner to a free block, with the bytes that it wrote. The check is over by now, so it
// needn't hear of this. Returns how many runs it shifted.
fn Volume.move_block(edit self, owner: Owner, from: Size, to: Run) -> Int {
  shifted = @inodes.replace_block(owner, to)
  @tables.remove(:run(Run { first: u32(from), count: 1 }))
  @tables.add(:run(to))
  @salvage.after_word_change(@tables.free_map, to.word())
  @blocks.put_back(@inodes, owner, from, to.first)
  shifted
}
