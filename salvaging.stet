// How the volume does the jobs that a salvage hands out.

part of repair

// Now and then, moving a block shifts many of its file's runs along their list. A step ends early
// once it has shifted this many for each read of its budget, so that those pauses don't add up.
const shifts_per_read = 256

fn Volume.step_salvage(edit self, budget: Budget) -> Progress {
  proved require @salvage.is_running()

  claim 1 <= result.reads <= budget and result.findings.size <= 2 * result.reads
  claim @reads_left() <= (old self).reads_left() - result.reads
  claim @is_salvaged_from(old self)
  claim every finding in result.findings { finding.is_of_salvage() }
  claim if (old self).is_intact() {
    result.findings.is_empty()
      and not @salvage.owes_finding()
      and identical(@inodes, old @inodes)
      and identical(@blocks, old @blocks)
      and identical(@tables, old @tables)
  }

  var reads = 0, shifted = 0, found = List<Finding>()
  while reads < budget and shifted / shifts_per_read < budget and @salvage.is_running() {
    invariant @is_salvaged_from(old self) and @reads_left() <= (old self).reads_left() - reads
    invariant if (old self).is_intact() {
      found.is_empty()
        and not @salvage.owes_finding()
        and identical(@inodes, old @inodes)
        and identical(@blocks, old @blocks)
        and identical(@tables, old @tables)
    }

    prove if (old self).is_intact() { salvage.shows_no_harm(@inodes, @blocks, @tables) }
    if @salvage.read_next(@inodes, @blocks, @tables) is some(job) {
      spec before = self
      prove before.is_salvaged_from(old self)
      shifted += @do_job(job, edit found)
      proof calls_add_no_reads(before, self)
      proof salvages_add_up(old self, before, self)
    }

    reads += 1
  }

  Progress { reads, findings: found }
}

// Returns how many runs it shifted.
fn Volume.do_job(edit self, job: Job, edit found: List<Finding>) -> Int {
  proved require @checker.is_at_rest() and job.is_called_for(@inodes, @blocks, @tables)

  claim @is_salvaged_from(old self)
  claim found.size <= old found.size + 2
  claim if every finding in old found { finding.is_of_salvage() } {
    every finding in found { finding.is_of_salvage() }
  }

  match job {
    :remove_name(directory, name) => @remove_dead_name(directory, name, edit found)
    :adopt(file) => @adopt(file, edit found) catch refusal { found.push(:left(file, refusal)) }
    :put_back(owner, block) => @put_back(owner, block)
    :move(owner, block, run) => return @move_block(owner, block, run)
    :report(finding) => found.push(finding)
  }

  0
}

fn Volume.remove_dead_name(edit self, directory: Node, name: Str, edit found: List<Finding>) {
  proved require @checker.is_at_rest() and @inodes.has_dead_name(directory.index, name)

  @remove_entry(directory, name)
  found.push(:name_removed(directory, name))
}

fn Volume.adopt(edit self, file: Node, edit found: List<Finding>) fails Refusal {
  proved require @checker.is_at_rest()

  claim @keeps_files(old self) and @inodes.has_same_nodes(old @inodes)
  claim @inodes.keeps_live_names(old @inodes) and identical(@checker, old @checker)

  (directory, name) = (@salvage.directory, "{file}")

  // A dead name has to go anyway, so it isn't in the way just because its turn hasn't come.
  if @inodes.directory(directory).entries.get(name) is some(other) and not @exists(other) {
    @remove_dead_name(directory, name, edit found)
  }

  @link(directory, name, file)
  found.push(:adopted(file))
}

fn Volume.put_back(edit self, owner: Owner, block: Size) {
  proved require @inodes.block_of(owner) == block and @tables.free_map.extra(block) <= 0

  claim @is_salvaged_from(old self)

  @blocks.put_back(@inodes, owner, block, block)
  prove every other: Owner {
    if (old self).has_right_tables() and other != owner { @inodes.block_of(other) != block }
  } by {
    counting.owners_are_counted(@inodes, owner, other, block)
  }

  proof owner_keeps_its_bytes(old self, self, owner, block, block)
}

// Moves an owner to a free block, with the bytes that it wrote. The check is over by now, so it
// needn't hear of this. Returns how many runs it shifted.
fn Volume.move_block(edit self, owner: Owner, from: Size, to: Run) -> Int {
  proved require @checker.is_at_rest() and @inodes.block_of(owner) == from
  proved require @tables.free_map.extra(from) > 0 and @tables.free_map.is_free(to.first)

  claim @is_salvaged_from(old self)

  prove every other: Owner {
    if @has_right_tables() { @inodes.block_of(other) != Int(to.first) }
  } by {
    counting.owners_are_counted(@inodes, other, other, to.first)
  }

  shifted = @inodes.replace_block(owner, to)
  @tables.remove(:run(Run { first: u32(from), count: 1 }))
  @tables.add(:run(to))
  @salvage.after_word_change(@tables.free_map, to.word())
  @blocks.put_back(@inodes, owner, from, to.first)
  proof owner_keeps_its_bytes(old self, self, owner, from, to.first)
  shifted
}
