// The first half of a check, which counts the primary records into shadow tables while they change.
//
// The scan position splits the records in two. The shadow tables always hold exactly the records on
// the covered side: the scan adds each as it crosses it, and the hook passes on changes to those it
// has crossed. A change on the other side is left for the scan to find.
//
// The scan runs from the last record to the first. New inodes come at the end, so they're covered
// from birth, and so are the slots that an inode gains before the scan gets to it. Callers
// therefore can't make a scan longer by adding records.

part proofs/scan

import ./counting { Region, Subject, count, everywhere }
import ./free_map { FreeMap }
import ./inodes { Inodes, Place, Record }
import ./leftovers { Leftovers }
import ./limits { Limits, no_limit }
import ./tables { Change, Tables }

pub type Scan {
  // This place and every later one are covered.
  pub readonly position: Place = Place { inode: 0, slot: 0 },

  // For each inode that has grown before the scan entered it, this slot and the rest are covered
  // too.
  pub readonly first_new_slots: Limits,

  // How many covered names lead to a file that has been freed.
  pub readonly dead_names: Int = 0,

  // The entries of the shadow tables that stand for nothing, since a canceled scan counted them.
  pub readonly leftovers: Leftovers,
}

pub spec fn Scan.covered(self) -> Region {
  Region { start: @position, first_slots: @first_new_slots.all() }
}

// Each covered record has been counted exactly once, and nothing else has.
pub spec fn Scan.is_exact(self, volume: Inodes, shadow: Tables) -> Bool {
  @leftovers.leave_exact(shadow, volume, @covered())
    and @dead_names == count(volume, @covered(), :dead_names)
}

// The most reads that the rest of the scan can take.
pub spec fn Scan.reads_left(self, volume: Inodes) -> Int {
  @position.slot + @reads_below(volume, @position.inode)
}

spec fn Scan.reads_below(self, volume: Inodes, end: Int) -> Int {
  claim result >= 0

  if end <= 0 {
    0
  } else {
    @reads_below(volume, end - 1) + 1 + @slots_to_read(volume, end - 1)
  }
}

spec fn Scan.slots_to_read(self, volume: Inodes, inode: Int) -> Int {
  slots = @first_new_slots.all()
  min(volume.slots(inode), if 0 <= inode < slots.size { slots[inode] } else { no_limit })
}

pub fn Scan.new(shadow: Tables) -> Scan {
  Scan { first_new_slots: Limits(shadow.links.size), leftovers: Leftovers(shadow) }
}

pub fn Scan.start(edit self, volume: Inodes, edit shadow: Tables) {
  proved require @is_complete() and @leftovers.leave_empty(shadow)

  claim @is_exact(volume, shadow) and @leftovers.are_among(shadow, old @leftovers, old shadow)
  claim @reads_left(volume)
      <= volume.all.size + volume.all.sum(inode => inodes.slots_in(inode)) by {
    reads_each_once(self, volume, volume.all.size)
  }

  @leftovers.sweep(edit shadow, :name(inodes.root.index))
  shadow.add(:name(inodes.root.index))
  @position = Place { inode: volume.all.size, slot: 0 }
  @first_new_slots.clear()
  @dead_names = 0
  prove every subject: Subject {
    count(volume, @covered(), subject) == Int(subject == :inode(0))
  } by {
    counting.region_is_empty(volume, @covered(), subject)
  }
}

// Call this as the tables are swapped.
pub fn Scan.finish(edit self) { @leftovers.forget() }

pub fn Scan.cancel(edit self) {
  @position = Place { inode: 0, slot: 0 }
  @leftovers.declare()
}

pub fn Scan.covers(self, place: Place) -> Bool {
  claim result == @covered().has(place.inode, place.slot)

  if place.inode < @position.inode { return place.slot >= @first_new_slots.get(place.inode) }
  place.inode > @position.inode or place.slot >= @position.slot
}

pub fn Scan.is_complete(self) -> Bool {
  claim every place: Place {
    if result { @covered().has(place.inode, place.slot) }
  }

  @position.inode == 0 and @position.slot == 0
}

// Makes at most `budget` reads, and returns how many.
pub fn Scan.advance(edit self, volume: Inodes, edit shadow: Tables, budget: Size) -> Size {
  claim result <= budget and (result == budget or @is_complete())
  claim @reads_left(volume) <= (old self).reads_left(volume) - result
  claim Scan.read_next.calls.size == result
  claim Inodes.record.calls.size <= result and Inodes.slot_count.calls.size <= result
  claim Tables.add.calls.size <= result and FreeMap.clear_word.calls.size <= result
  claim @leftovers.are_among(shadow, old @leftovers, old shadow)
  claim result >= 1 or identical(self, old self)
  claim if (old self).is_exact(volume, old shadow) { @is_exact(volume, shadow) }

  var reads = 0
  while reads < budget and not @is_complete() {
    @read_next(volume, edit shadow)
    reads += 1
  }

  reads
}

fn Scan.read_next(edit self, volume: Inodes, edit shadow: Tables) {
  require not @is_complete()

  spec next = Place { inode: old @position.inode, slot: max(old @position.slot - 1, 0) }
  spec crossed = if old @position.slot > 0 { volume.record_at(next.inode, next.slot) } else { none }

  // The position only goes one way, and crosses no record but the one that it counts.
  claim (@position.inode, @position.slot) < (old @position.inode, old @position.slot)
  claim every place: Place {
    if volume.record_at(place.inode, place.slot) is not none {
      @covered().has(place.inode, place.slot)
        == ((old self).covered().has(place.inode, place.slot)
          or (crossed is not none and place == next))
    }
  }

  claim every inode in 0..shadow.links.size {
    @leftovers.links_counted(shadow, inode)
      == (old @leftovers).links_counted(old shadow, inode) + Int(crossed == :name(inode))
  }

  claim @leftovers.are_among(shadow, old @leftovers, old shadow)
  claim if (old self).is_exact(volume, old shadow) { @is_exact(volume, shadow) }
  claim @reads_left(volume) < (old self).reads_left(volume)

  Place { inode, slot } = @position
  if slot == 0 {
    first_new = @first_new_slots.get(inode - 1)
    @position = Place { inode: inode - 1, slot: min(volume.slot_count(inode - 1), first_new) }
  } else if volume.record(Place { inode, slot: slot - 1 }) is some(record) {
    @leftovers.sweep(edit shadow, record)
    @add(edit shadow, record)
    @position.slot -= 1
  } else {
    // The inode has shrunk or been freed since the scan entered it.
    @position.slot = volume.slot_count(inode)
  }

  prove every subject: Subject {
    count(volume, @covered(), subject) - count(volume, (old self).covered(), subject)
      == if crossed is some(record) { counting.weight(record, subject) } else { 0 }
  } by {
    counting.regions_differ(volume, (old self).covered(), @covered(), next, subject)
  }
}

// Call this before an inode gains a slot.
pub fn Scan.before_growth(edit self, volume: Inodes, inode: Size) {
  claim @dead_names == old @dead_names and @position == old @position
  claim identical(@leftovers, old @leftovers)
  claim @first_new_slots.all().size == (old @first_new_slots).all().size
    and every index, slot in @first_new_slots.all() { slot <= (old @first_new_slots).all()[index] }
  claim inode >= @position.inode
    or (@first_new_slots.all().get(inode) is some(slot) and slot <= volume.slots(inode))
  claim every subject: Subject {
    count(volume, @covered(), subject) == count(volume, (old self).covered(), subject)
  } by {
    counting.regions_differ(volume, (old self).covered(), @covered(), @position, subject)
  }

  if inode < @position.inode { @first_new_slots.lower(inode, volume.slot_count(inode)) }
}

// While there may be leftovers, this has to hear of every change first, even with no scan running.
pub fn Scan.sweep_for(edit self, edit shadow: Tables, change: Change) {
  claim identical(self, Scan { ..old self, leftovers: @leftovers })
  claim @leftovers.are_swept_from(shadow, old @leftovers, old shadow)
  claim not @leftovers.are_hit_by(change)

  match change {
    :added(_, record) | :removed(_, record) => @leftovers.sweep(edit shadow, record)
    :allocated(_) => {}
    :freed(inode) => @leftovers.sweep(edit shadow, :name(inode))
  }
}

// The hook, which has to hear of every change to the primary records.
pub fn Scan.pass_on(edit self, edit shadow: Tables, change: Change) {
  claim @position == old @position and identical(@first_new_slots, old @first_new_slots)
  claim identical(@leftovers, old @leftovers)
  claim shadow.follow(old shadow, change, @covered())
  claim @dead_names == match change {
    :freed(inode) => old @dead_names + (old shadow).link_count(inode)
    else => change.applied_to(old @dead_names, @covered(), :dead_names)
  }

  claim if change is :added(place, _) | :removed(place, _) and not @covers(place) {
    identical(shadow, old shadow) and identical(self, old self)
  }

  match change {
    :added(place, record) => if @covers(place) { @add(edit shadow, record) }
    :removed(place, record) => if @covers(place) { @remove(edit shadow, record) }
    :allocated(_) => {}

    // An inode's names can be anywhere, so this matters whichever side the inode is on.
    :freed(inode) => {
      @dead_names += shadow.links[inode]
      shadow.links[inode] = 0
    }
  }
}

fn Scan.add(edit self, edit shadow: Tables, record: Record) {
  if record is :dead_name { @dead_names += 1 } else { shadow.add(record) }
}

fn Scan.remove(edit self, edit shadow: Tables, record: Record) {
  if record is :dead_name { @dead_names -= 1 } else { shadow.remove(record) }
}
