// How long a salvage takes, and when each of its jobs is called for.

part of salvage

spec fn Visit.reads_left(self) -> Int { max(@length - @done, 0) + 1 }

// The most names or blocks that it will read in an inode that's still ahead.
spec fn Salvage.to_read(self, volume: Inodes, inode: Int) -> Int {
  min(
    volume.length_at(inode) + 1,
    if 0 <= inode < @limits.all().size { @limits.all()[inode] } else { no_limit },
  )
}

// An inode also takes a read to enter and one to leave.
spec fn Salvage.reads_between(self, volume: Inodes, from: Int, end: Int) -> Int {
  decreases max(end - from, 0)

  claim result >= Int(from < end)

  if end <= from {
    0
  } else {
    @reads_between(volume, from, end - 1) + 2 + @to_read(volume, end - 1)
  }
}

spec fn Salvage.has_no_more_between(
  self,
  volume: Inodes,
  before: Salvage,
  volume_before: Inodes,
  from: Int,
  end: Int,
) -> Bool {
  every inode in from..end {
    @to_read(volume, inode) <= before.to_read(volume_before, inode)
  }
}

// It's where it was, with no more to read.
pub spec fn Salvage.is_on_course(
  self,
  volume: Inodes,
  before: Salvage,
  volume_before: Inodes,
) -> Bool {
  @is_as_far_as(before)
    and @has_no_more_between(volume, before, volume_before, @next_inode, @end_inode)
}

pub spec fn Salvage.is_as_far_as(self, before: Salvage) -> Bool {
  @is_due == before.is_due
    and @directory == before.directory
    and (@next_inode, @end_inode) == (before.next_inode, before.end_inode)
    and @visit == before.visit
    and @search.passed == before.search.passed
}

// It has put back some of a file's bytes, and has yet to report that.
pub spec fn Salvage.owes_finding(self) -> Bool { @visit is some(visit) and visit.has_put_back }

proof fn takes_no_longer(
  after: Salvage,
  volume: Inodes,
  before: Salvage,
  volume_before: Inodes,
  from: Size,
  end: Size,
) {
  require after.has_no_more_between(volume, before, volume_before, from, end)

  claim after.reads_between(volume, from, end) <= before.reads_between(volume_before, from, end)

  if end > from {
    takes_no_longer(after, volume, before, volume_before, from, end - 1)
  }
}

proof fn first_is_apart(salvage: Salvage, volume: Inodes, from: Size, end: Size) {
  require from < end

  claim salvage.reads_between(volume, from, end)
    == 2 + salvage.to_read(volume, from) + salvage.reads_between(volume, from + 1, end)

  if end > from + 1 { first_is_apart(salvage, volume, from, end - 1) }
}

// The job deals with harm that's there now, if the tables are to be trusted.
pub spec fn Job.is_called_for(self, volume: Inodes, store: Blocks, live: Tables) -> Bool {
  map = live.free_map
  match self {
    :remove_name(directory, name) => volume.has_dead_name(directory.index, name)
    :adopt(file) => not volume.is_vacant(file.index) and live.link_count(file.index) == 0
    :put_back(owner, block) =>
      volume.block_of(owner) == block and store.originals.has(owner) and map.extra(block) <= 0
    :move(owner, block, run) => volume.block_of(owner) == block
      and map.extra(block) > 0
      and run.count == 1
      and map.is_free(run.first)
    :report(finding) => finding is :restored(_) | :left(_, _)
  }
}

// There's no sign of harm: no copy, shared block, dead name or file with a count of 0.
pub spec fn shows_no_harm(volume: Inodes, store: Blocks, live: Tables) -> Bool {
  store.originals.is_empty()
    and (every block: Size { live.free_map.extra(block) <= 0 })
    and counting.count(volume, counting.everywhere(), :dead_names) == 0
    and every inode: Size { volume.is_vacant(inode) or live.link_count(inode) != 0 }
}
