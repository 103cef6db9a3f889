// Lemmas on how long a scan takes, and on what it ends with.

part of scan

// No inode below `end` has more slots to be read than it had.
pub spec fn Scan.has_no_more_below(
  self,
  volume: Inodes,
  before: Scan,
  volume_before: Inodes,
  end: Size,
) -> Bool {
  every inode in 0..end {
    @slots_to_read(volume, inode) <= before.slots_to_read(volume_before, inode)
  }
}

pub proof fn takes_no_longer(
  after: Scan,
  volume: Inodes,
  before: Scan,
  volume_before: Inodes,
  end: Size,
) {
  require after.has_no_more_below(volume, before, volume_before, end)

  claim after.reads_below(volume, end) <= before.reads_below(volume_before, end)

  if end > 0 {
    takes_no_longer(after, volume, before, volume_before, end - 1)
  }
}

proof fn reads_each_once(scan: Scan, volume: Inodes, end: Size) {
  require end <= volume.all.size

  claim scan.reads_below(volume, end)
    <= end + volume.all[..end].sum(inode => inodes.slots_in(inode))

  if end > 0 { reads_each_once(scan, volume, end - 1) }
}

pub proof fn ends_right(scan: Scan, volume: Inodes, shadow: Tables) {
  require scan.is_complete() and scan.is_exact(volume, shadow)
  require scan.leftovers.will_be_swept(shadow, volume)

  claim shadow.match_records(volume, everywhere()) and shadow.skip_vacant(volume)
  claim scan.dead_names == count(volume, everywhere(), :dead_names)

  prove every subject: Subject {
    count(volume, scan.covered(), subject) == count(volume, everywhere(), subject)
  } by {
    counting.regions_differ(volume, scan.covered(), everywhere(), scan.position, subject)
  }

  prove every inode: Size {
    if volume.is_vacant(inode) { shadow.link_count(inode) == 0 }
  } by {
    counting.vacant_has_no_names(volume, everywhere(), inode)
  }
}

// Leftovers aside, it has taken in a change once if that's covered, and otherwise not at all.
pub spec fn Scan.follows(self, shadow: Tables, before: Scan, was: Tables, change: Change) -> Bool {
  (now, then, region) = (@leftovers, before.leftovers, before.covered())
  (every inode: Size {
    now.links_counted(shadow, inode)
      == change.applied_to(then.links_counted(was, inode), region, :inode(inode))
  })
    and (every block: Size {
      now.owners_counted(shadow, block)
        == change.applied_to(then.owners_counted(was, block), region, :block(block))
    })
    and @dead_names == match change {
      :freed(inode) => before.dead_names + then.links_counted(was, inode)
      else => change.applied_to(before.dead_names, region, :dead_names)
    }
}
