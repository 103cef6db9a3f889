// The tables that are derived from the primary records, and the changes that keep them up to date.

import ./counting { Region, Subject, count, everywhere, weight }
import ./free_map { BlockCount, FreeMap }
import ./inodes { Inodes, Place, Record }

// A change to the primary records. A move is a removal from one place and an addition to another.
pub type Change = added(Place, Record) | removed(Place, Record) | allocated(Size) | freed(Size)

// What a table of a region's records has to say of a subject after a change, if it said `was`.
pub spec fn Change.applied_to(self, was: Int, region: Region, subject: Subject) -> Int {
  match self {
    :added(place, record) => was + region.weight(place, record, subject)
    :removed(place, record) => less(was, region.weight(place, record, subject), subject)
    :allocated(_) => was
    :freed(inode) => if subject == :inode(inode) { 0 } else { was }
  }
}

// A damaged link count can go negative, but a number of owners can't.
spec fn less(was: Int, taken: Int, subject: Subject) -> Int {
  if subject is :block(_) and taken > 0 { max(was - taken, 0) } else { was - taken }
}

// An inode's link count is the number of names that lead to it. The root's one name is implied.
pub data Tables { links: List<Int>, free_map: FreeMap }

pub spec fn Tables.link_count(self, inode: Size) -> Int { @links.get(inode) else 0 }

// The tables have each record of a region exactly once, and nothing else.
pub spec fn Tables.match_records(self, volume: Inodes, region: Region) -> Bool {
  @free_map.is_consistent()
    and (every inode: Size { @link_count(inode) == count(volume, region, :inode(inode)) })
    and (every block: Size {
      @free_map.owners(block) == count(volume, region, :block(block))
    })
}

// This holds even of damaged tables, since only a node that exists can be damaged.
pub spec fn Tables.skip_vacant(self, volume: Inodes) -> Bool {
  every inode: Size {
    if volume.is_vacant(inode) { @link_count(inode) == 0 }
  }
}

// The tables have taken in a change once if it's in a region, and otherwise not at all.
pub spec fn Tables.follow(self, before: Tables, change: Change, region: Region) -> Bool {
  (every inode: Size {
    @link_count(inode) == change.applied_to(before.link_count(inode), region, :inode(inode))
  })
    and if before.free_map.is_consistent() {
      @free_map.is_consistent() and every block: Size {
        @free_map.owners(block)
          == change.applied_to(before.free_map.owners(block), region, :block(block))
      }
    }
}

// Returns the tables of a volume with no records at all.
pub fn Tables.new(inode_count: Size, block_count: BlockCount) -> Tables {
  Tables { links: List.filled(inode_count, 0), free_map: FreeMap.new(block_count) }
}

pub fn Tables.add(edit self, record: Record) {
  claim if (old @free_map).is_consistent() { @free_map.is_consistent() }
  claim every inode: Size {
    @link_count(inode) == (old self).link_count(inode) + weight(record, :inode(inode))
  }

  claim every block: Size {
    @free_map.owners(block) == (old @free_map).owners(block) + weight(record, :block(block))
  }

  match record {
    :name(inode) => @links[inode] += 1
    :dead_name => {}
    :run(run) => @free_map.add(run)
  }
}

pub fn Tables.remove(edit self, record: Record) {
  match record {
    :name(inode) => @links[inode] -= 1
    :dead_name => {}
    :run(run) => @free_map.remove(run)
  }
}

pub fn Tables.apply(edit self, change: Change) {
  claim @follow(old self, change, everywhere())

  match change {
    :added(_, record) => @add(record)
    :removed(_, record) => @remove(record)
    :allocated(_) => {}
    :freed(inode) => @links[inode] = 0
  }
}
