// The tables that are derived from the primary records, and the changes that keep them up to date.

import ./free_map { BlockCount, FreeMap }
import ./inodes { Place, Record }

// A change to the primary records. A move is a removal from one place and an addition to another.
pub type Change = added(Place, Record) | removed(Place, Record) | allocated(Size) | freed(Size)

// An inode's link count is the number of names that lead to it. The root's one name is implied.
pub data Tables { links: List<Int>, free_map: FreeMap }

// Returns the tables of a volume with no records at all.
pub fn Tables.new(inode_count: Size, block_count: BlockCount) -> Tables {
  Tables { links: List.filled(inode_count, 0), free_map: FreeMap.new(block_count) }
}

pub fn Tables.add(edit self, record: Record) {
  match record {
    :name(inode) => @links[inode] += 1
    :dead_name => {}
    :run(run) => @free_map.add(run)
  }
}

pub fn Tables.remove(edit self, record: Record) {
  match record {
    :name(inode) => @links[inode] -= 1
    :dead_name => {}
    :run(run) => @free_map.remove(run)
  }
}

pub fn Tables.apply(edit self, change: Change) {
  match change {
    :added(_, record) => @add(record)
    :removed(_, record) => @remove(record)
    :allocated(_) => {}
    :freed(inode) => @links[inode] = 0
  }
}
