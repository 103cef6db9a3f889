// How a count changes with the records, and with the region. Each lemma goes from what happens at
// single places to what happens to their sum.

part of counting

// The records are the same but for two places in one inode, which may be the same place.
pub proof fn records_differ(
  before: Inodes,
  after: Inodes,
  a: Place,
  b: Place,
  region: Region,
  subject: Subject,
) {
  require a.inode == b.inode and a.inode < before.all.size and before.all.size == after.all.size
  require every inode: Size {
    every slot: Size {
      (inode == a.inode and (slot == a.slot or slot == b.slot))
        or before.record_at(inode, slot) == after.record_at(inode, slot)
    }
  }

  claim count(after, region, subject) - at_two(after, a, b, region, subject)
    == count(before, region, subject) - at_two(before, a, b, region, subject)

  old_census = Census { volume: before, region, subject }
  new_census = Census { volume: after, region, subject }
  inodes_differ(old_census, new_census, a, b, before.all.size)
}

pub spec fn at_two(volume: Inodes, a: Place, b: Place, region: Region, subject: Subject) -> Int {
  at_one(volume, a, region, subject) + if a == b { 0 } else { at_one(volume, b, region, subject) }
}

pub spec fn at_one(volume: Inodes, place: Place, region: Region, subject: Subject) -> Int {
  record = volume.record_at(place.inode, place.slot) else return 0
  region.weight(place, record, subject)
}

// Two regions have the same records, except perhaps for the one at a place.
pub proof fn regions_differ(
  volume: Inodes,
  before: Region,
  after: Region,
  place: Place,
  subject: Subject,
) {
  require every inode in 0..volume.all.size {
    every slot in 0..volume.slots(inode) {
      (inode == place.inode and slot == place.slot)
        or before.has(inode, slot) == after.has(inode, slot)
    }
  }

  claim count(volume, after, subject) - at_one(volume, place, after, subject)
    == count(volume, before, subject) - at_one(volume, place, before, subject)

  old_census = Census { volume, region: before, subject }
  new_census = Census { volume, region: after, subject }
  inodes_differ(old_census, new_census, place, place, volume.all.size)
}

proof fn inodes_differ(x: Census, y: Census, a: Place, b: Place, end: Size) {
  require a.inode == b.inode
  require every inode in 0..end {
    every slot: Size {
      (inode == a.inode and (slot == a.slot or slot == b.slot))
        or x.at(inode, slot) == y.at(inode, slot)
    }
  }

  claim y.in_inodes(end) - x.in_inodes(end)
    == if a.inode < end {
      gain(x, y, a.inode, a.slot) + if a == b { 0 } else { gain(x, y, b.inode, b.slot) }
    } else {
      0
    }

  if end > 0 {
    inodes_differ(x, y, a, b, end - 1)
    slots = max(x.volume.slots(end - 1), y.volume.slots(end - 1))
    slots_differ(x, y, end - 1, a.slot, b.slot, slots)

    // Either inode may be the shorter one.
    nothing_past_end(x, end - 1, slots)
    nothing_past_end(y, end - 1, slots)
  }
}

spec fn gain(x: Census, y: Census, inode: Int, slot: Int) -> Int {
  y.at(inode, slot) - x.at(inode, slot)
}

proof fn slots_differ(x: Census, y: Census, inode: Int, a: Size, b: Size, end: Int) {
  require every slot in 0..end {
    slot == a or slot == b or x.at(inode, slot) == y.at(inode, slot)
  }

  claim y.in_slots(inode, end) - x.in_slots(inode, end)
    == (if a < end { gain(x, y, inode, a) } else { 0 })
      + (if b < end and a != b { gain(x, y, inode, b) } else { 0 })

  if end > 0 { slots_differ(x, y, inode, a, b, end - 1) }
}

proof fn nothing_past_end(census: Census, inode: Int, end: Int) {
  require end >= census.volume.slots(inode)

  claim census.in_slots(inode, end) == census.in_slots(inode, census.volume.slots(inode))

  if end > census.volume.slots(inode) { nothing_past_end(census, inode, end - 1) }
}

// The records are the same but for one file's runs.
pub proof fn files_differ(before: Inodes, after: Inodes, changed: Size, subject: Subject) {
  require changed < before.all.size and before.all.size == after.all.size
  require before.all[changed] is :file(_) and after.all[changed] is :file(_)
  require every inode: Size {
    every slot: Size {
      inode == changed or before.record_at(inode, slot) == after.record_at(inode, slot)
    }
  }

  claim count(after, everywhere(), subject) - count(before, everywhere(), subject)
    == if subject is :block(block) {
      after.file_at(changed).owners(block) - before.file_at(changed).owners(block)
    } else {
      0
    }

  old_census = Census { volume: before, region: everywhere(), subject }
  new_census = Census { volume: after, region: everywhere(), subject }
  one_inode_differs(old_census, new_census, changed, before.all.size)

  // The file's own share is its number of owners, both before and after.
  runs_are_owners(before, changed, subject, before.slots(changed))
  runs_are_owners(after, changed, subject, after.slots(changed))
}

proof fn one_inode_differs(x: Census, y: Census, changed: Size, end: Size) {
  require every inode in 0..end {
    every slot: Size { inode == changed or x.at(inode, slot) == y.at(inode, slot) }
  }

  claim y.in_inodes(end) - x.in_inodes(end)
    == if changed < end {
      y.in_slots(changed, y.volume.slots(changed)) - x.in_slots(changed, x.volume.slots(changed))
    } else {
      0
    }

  if end > 0 {
    one_inode_differs(x, y, changed, end - 1)

    // Any other inode has the same sum on both sides.
    if end - 1 != changed {
      slots = max(x.volume.slots(end - 1), y.volume.slots(end - 1))
      slots_differ(x, y, end - 1, 0, 0, slots)
      nothing_past_end(x, end - 1, slots)
      nothing_past_end(y, end - 1, slots)
    }
  }
}

proof fn runs_are_owners(volume: Inodes, inode: Size, subject: Subject, end: Size) {
  require inode < volume.all.size and volume.all[inode] is :file(_) and end <= volume.slots(inode)

  claim Census { volume, region: everywhere(), subject }.in_slots(inode, end)
    == if subject is :block(block) {
      volume.file_at(inode).extents.all()[..end].count(extent => extent.run.has(block))
    } else {
      0
    }

  if end > 0 { runs_are_owners(volume, inode, subject, end - 1) }
}

// Each of two owners that has a block is counted for it.
pub proof fn owners_are_counted(volume: Inodes, a: Owner, b: Owner, block: Size) {
  claim count(volume, everywhere(), :block(block))
    >= Int(volume.block_of(a) == block) + Int(a != b and volume.block_of(b) == block)

  census = Census { volume, region: everywhere(), subject: :block(block) }
  two_inodes_are_counted(census, a.inode, b.inode, volume.all.size)
  extents.positions_are_owners(volume.file_at(a.inode), a.position, b.position, block)
  extents.positions_are_owners(volume.file_at(b.inode), b.position, a.position, block)
  if volume.block_of(a) == block {
    runs_are_owners(volume, a.inode, :block(block), volume.slots(a.inode))
  }

  if volume.block_of(b) == block {
    runs_are_owners(volume, b.inode, :block(block), volume.slots(b.inode))
  }
}

pub proof fn unharmed_shares_nothing(volume: Inodes) {
  claim if is_unharmed(volume) { volume.has_sole_owners() }

  prove every a: Owner {
    every b: Owner {
      if is_unharmed(volume) and a != b and volume.block_of(a) is some(block) {
        volume.block_of(b) != block
      }
    }
  } by {
    if volume.block_of(a) is some(block) { owners_are_counted(volume, a, b, block) }
  }
}

pub proof fn dead_name_is_counted(volume: Inodes, place: Place) {
  claim if volume.record_at(place.inode, place.slot) == :dead_name {
    count(volume, everywhere(), :dead_names) >= 1
  }

  census = Census { volume, region: everywhere(), subject: :dead_names }
  two_inodes_are_counted(census, place.inode, place.inode, volume.all.size)
}

proof fn two_inodes_are_counted(census: Census, a: Size, b: Size, end: Size) {
  claim census.in_inodes(end)
    >= (if a < end { census.in_slots(a, census.volume.slots(a)) } else { 0 })
      + (if b < end and a != b { census.in_slots(b, census.volume.slots(b)) } else { 0 })

  if end > 0 { two_inodes_are_counted(census, a, b, end - 1) }
}

// An inode with no slots has been allocated.
pub proof fn records_are_same(before: Inodes, after: Inodes, region: Region, subject: Subject) {
  require before.all.size <= after.all.size <= before.all.size + 1
    and after.slots(before.all.size) == 0
  require every inode: Size {
    every slot: Size {
      before.record_at(inode, slot) == after.record_at(inode, slot)
    }
  }

  claim count(after, region, subject) == count(before, region, subject)

  first = Place { inode: 0, slot: 0 }
  old_census = Census { volume: before, region, subject }
  new_census = Census { volume: after, region, subject }
  inodes_differ(old_census, new_census, first, first, before.all.size)
}

// What a count becomes when an inode is freed: its names are then dead ones.
pub spec fn count_once_freed(volume: Inodes, freed: Size, region: Region, subject: Subject) -> Int {
  if subject == :inode(freed) { return 0 }
  count(volume, region, subject)
    + if subject is :dead_names { count(volume, region, :inode(freed)) } else { 0 }
}

pub proof fn names_die(
  before: Inodes,
  after: Inodes,
  freed: Size,
  region: Region,
  subject: Subject,
) {
  require freed != 0 and before.all.size == after.all.size
  require every inode: Size { before.slots(inode) == after.slots(inode) }
  require every inode: Size {
    every slot: Size {
      was = before.record_at(inode, slot)
      if was == :name(freed) {
        after.record_at(inode, slot) == :dead_name
      } else {
        after.record_at(inode, slot) == was
      }
    }
  }

  claim count(after, region, subject) == count_once_freed(before, freed, region, subject)

  old_census = Census { volume: before, region, subject }
  new_census = Census { volume: after, region, subject }
  if subject == :inode(freed) {
    nothing_counts(new_census)
  } else {
    if subject is :dead_names {
      inodes_add(
        old_census,
        Census { volume: before, region, subject: :inode(freed) },
        new_census,
        before.all.size,
      )
    } else {
      first = Place { inode: 0, slot: 0 }
      inodes_differ(old_census, new_census, first, first, before.all.size)
    }
  }
}

// A region with no records in it has only the root's implied name.
pub proof fn region_is_empty(volume: Inodes, region: Region, subject: Subject) {
  require every inode in 0..volume.all.size {
    every slot in 0..volume.slots(inode) { not region.has(inode, slot) }
  }

  claim count(volume, region, subject) == Int(subject == :inode(0))

  nothing_counts(Census { volume, region, subject })
}

proof fn nothing_counts(census: Census) {
  require every inode in 0..census.volume.all.size {
    every slot in 0..census.volume.slots(inode) { census.at(inode, slot) == 0 }
  }

  claim census.in_inodes(census.volume.all.size) == 0

  // Only 0 is its own double.
  inodes_add(census, census, census, census.volume.all.size)
}

proof fn inodes_add(x: Census, y: Census, sum: Census, end: Size) {
  require every inode in 0..end {
    x.volume.slots(inode) == sum.volume.slots(inode)
      and y.volume.slots(inode) == sum.volume.slots(inode)
  }

  require every inode in 0..end {
    every slot in 0..sum.volume.slots(inode) {
      x.at(inode, slot) + y.at(inode, slot) == sum.at(inode, slot)
    }
  }

  claim x.in_inodes(end) + y.in_inodes(end) == sum.in_inodes(end)

  if end > 0 {
    inodes_add(x, y, sum, end - 1)
    slots_add(x, y, sum, end - 1, sum.volume.slots(end - 1))
  }
}

proof fn slots_add(x: Census, y: Census, sum: Census, inode: Int, end: Int) {
  require every slot in 0..end { x.at(inode, slot) + y.at(inode, slot) == sum.at(inode, slot) }

  claim x.in_slots(inode, end) + y.in_slots(inode, end) == sum.in_slots(inode, end)

  if end > 0 { slots_add(x, y, sum, inode, end - 1) }
}

pub proof fn vacant_has_no_names(volume: Inodes, region: Region, inode: Size) {
  claim if volume.is_vacant(inode) { count(volume, region, :inode(inode)) == 0 }

  if volume.is_vacant(inode) {
    nothing_counts(Census { volume, region, subject: :inode(inode) })
  }
}

pub proof fn region_has_no_more(volume: Inodes, region: Region, subject: Subject) {
  claim count(volume, region, subject) <= count(volume, everywhere(), subject)

  whole = Census { volume, region: everywhere(), subject }
  inodes_have_no_more(Census { volume, region, subject }, whole, volume.all.size)
}

proof fn inodes_have_no_more(portion: Census, whole: Census, end: Size) {
  require identical(whole, Census { ..portion, region: everywhere() })

  claim portion.in_inodes(end) <= whole.in_inodes(end)

  if end > 0 { inodes_have_no_more(portion, whole, end - 1) }
}
