// The first half of a check, which counts the primary records into shadow tables while they change.
//
// The scan position splits the records in two. The shadow tables always hold exactly the records on
// the covered side: the scan adds each as it crosses it, and the hook passes on changes to those it
// has crossed. A change on the other side is left for the scan to find.
//
// The scan runs from the last record to the first. New inodes come at the end, so they're covered
// from birth, and so are the slots that an inode gains before the scan gets to it. Callers
// therefore can't make a scan longer by adding records.

import ./inodes { Inodes, Place, Record }
import ./tables { Change, Tables }

const no_slot: Size = Size.largest()

pub type Scan {
  // This place and every later one are covered.
  pub readonly position: Place = Place { inode: 0, slot: 0 },

  // For each inode that has grown before the scan entered it, this slot and the rest are covered
  // too.
  pub readonly first_new_slots: List<Size>,

  // How many covered names lead to a file that has been freed.
  pub readonly dead_names: Int = 0,
}

pub fn Scan.new(inode_count: Size) -> Scan {
  Scan { first_new_slots: List.filled(inode_count, no_slot) }
}

// `shadow` has to be empty.
pub fn Scan.start(edit self, volume: Inodes, edit shadow: Tables) {
  shadow.add(:name(inodes.root.index))
  @position = Place { inode: volume.all.size, slot: 0 }
  @dead_names = 0
}

pub fn Scan.covers(self, place: Place) -> Bool {
  if place.inode < @position.inode { return place.slot >= @first_new_slots[place.inode] }
  place.inode > @position.inode or place.slot >= @position.slot
}

pub fn Scan.is_complete(self) -> Bool {
  claim every place: Place {
    if result { @covers(place) }
  }

  @position.inode == 0 and @position.slot == 0
}

// Makes at most `budget` reads, and returns how many.
pub fn Scan.advance(edit self, volume: Inodes, edit shadow: Tables, budget: Size) -> Size {
  claim result <= budget and (result == budget or @is_complete())
  claim Scan.read_next.calls.size == result
  claim result >= 1 or identical(self, old self)

  var reads = 0
  while reads < budget and not @is_complete() {
    invariant reads >= 1 or identical(self, old self)

    @read_next(volume, edit shadow)
    reads += 1
  }

  reads
}

fn Scan.read_next(edit self, volume: Inodes, edit shadow: Tables) {
  require not @is_complete()

  spec next = Place { inode: old @position.inode, slot: max(old @position.slot - 1, 0) }
  spec crossed = if old @position.slot > 0 { volume.record(next) } else { none }

  // The position only goes one way, and crosses no record but the one that it counts.
  claim (@position.inode, @position.slot) < (old @position.inode, old @position.slot)
  claim every place: Place {
    if place.inode < volume.all.size and volume.record(place) is not none {
      @covers(place) == ((old self).covers(place) or (crossed is not none and place == next))
    }
  }

  claim every inode in 0..shadow.links.size {
    shadow.links[inode] == (old shadow).links[inode] + Int(crossed == :name(inode))
  }

  Place { inode, slot } = @position
  if slot == 0 {
    first_new = replace(edit @first_new_slots[inode - 1], no_slot)
    @position = Place { inode: inode - 1, slot: min(volume.slot_count(inode - 1), first_new) }
  } else if volume.record(Place { inode, slot: slot - 1 }) is some(record) {
    @add(edit shadow, record)
    @position.slot -= 1
  } else {
    // The inode has shrunk or been freed since the scan entered it.
    @position.slot = volume.slot_count(inode)
  }
}

// Call this before an inode gains a slot.
pub fn Scan.before_growth(edit self, volume: Inodes, inode: Size) {
  if inode < @position.inode {
    @first_new_slots[inode] = min(@first_new_slots[inode], volume.slot_count(inode))
  }
}

// The hook, which has to hear of every change to the primary records.
pub fn Scan.pass_on(edit self, edit shadow: Tables, change: Change) {
  claim @position == old @position
  claim if change is :added(place, _) | :removed(place, _) and not @covers(place) {
    identical(shadow, old shadow) and identical(self, old self)
  }

  claim every inode in 0..shadow.links.size {
    shadow.links[inode] == match change {
      :added(place, :name(named)) if named == inode and @covers(place) =>
        (old shadow).links[inode] + 1
      :removed(place, :name(named)) if named == inode and @covers(place) =>
        (old shadow).links[inode] - 1
      :freed(freed) if freed == inode => 0
      else => (old shadow).links[inode]
    }
  }

  match change {
    :added(place, record) => if @covers(place) { @add(edit shadow, record) }
    :removed(place, record) => if @covers(place) { @remove(edit shadow, record) }
    :allocated(_) => {}

    // An inode's names can be anywhere, so this matters whichever side the inode is on.
    :freed(inode) => {
      @dead_names += shadow.links[inode]
      shadow.links[inode] = 0
    }
  }
}

fn Scan.add(edit self, edit shadow: Tables, record: Record) {
  if record is :dead_name { @dead_names += 1 } else { shadow.add(record) }
}

fn Scan.remove(edit self, edit shadow: Tables, record: Record) {
  if record is :dead_name { @dead_names -= 1 } else { shadow.remove(record) }
}
