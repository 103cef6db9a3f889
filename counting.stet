// What the tables should say, for claims to compare them with: a plain count of the primary
// records, a place at a time. None of this is built, and it calls none of the code that it judges.

part proofs/counting

import ./extents
import ./inodes { Inodes, Owner, Place, Record }

// What a count can be of: the names of an inode, the names of freed files, or a block's owners.
pub type Subject = inode(Size) | dead_names | block(Size)

// Some of a volume's places: every one from `start` on, and the last slots of earlier inodes.
pub spec data Region { start: Place, first_slots: List<Int> = [] }

pub spec fn everywhere() -> Region { Region { start: Place { inode: 0, slot: 0 } } }

pub spec fn Region.has(self, inode: Int, slot: Int) -> Bool {
  inode > @start.inode
    or (inode == @start.inode and slot >= @start.slot)
    or (0 <= inode < min(@start.inode, @first_slots.size) and slot >= @first_slots[inode])
}

// What one record adds to a count.
pub spec fn weight(record: Record, subject: Subject) -> Int {
  Int(match record {
    :name(inode) => subject == :inode(inode)
    :dead_name => subject is :dead_names
    :run(run) => subject is :block(block) and run.has(block)
  })
}

pub spec fn Region.weight(self, place: Place, record: Record, subject: Subject) -> Int {
  if @has(place.inode, place.slot) { weight(record, subject) } else { 0 }
}

// Counts the records in a region, each once. The root's implied name is in every region.
pub spec fn count(volume: Inodes, region: Region, subject: Subject) -> Int {
  opaque

  claim result >= 0

  Int(subject == :inode(0)) + Census { volume, region, subject }.in_inodes(volume.all.size)
}

// There's no orphan, dead name or shared block, and a directory has just one name.
pub spec fn is_unharmed(volume: Inodes) -> Bool {
  count(volume, everywhere(), :dead_names) == 0
    and (every block: Size { count(volume, everywhere(), :block(block)) <= 1 })
    and every inode: Size {
      names = count(volume, everywhere(), :inode(inode))
      volume.is_vacant(inode) or if volume.has_directory(inode) { names == 1 } else { names >= 1 }
    }
}

spec data Census { volume: Inodes, region: Region, subject: Subject }

spec fn Census.in_inodes(self, end: Int) -> Int {
  claim result >= 0

  if end <= 0 {
    0
  } else {
    @in_inodes(end - 1) + @in_slots(end - 1, @volume.slots(end - 1))
  }
}

spec fn Census.in_slots(self, inode: Int, end: Int) -> Int {
  claim result >= 0

  if end <= 0 { 0 } else { @in_slots(inode, end - 1) + @at(inode, end - 1) }
}

spec fn Census.at(self, inode: Int, slot: Int) -> Int {
  opaque

  claim result >= 0

  record = @volume.record_at(inode, slot) else return 0
  if @region.has(inode, slot) { weight(record, @subject) } else { 0 }
}
