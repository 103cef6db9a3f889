// The tables that are derived from the primary records, and the changes that keep them up to date.

import ./free_map { BlockCount, FreeMap, Run }

// What a change to one primary record means for the tables. A name is given by its target's inode.
pub type Change =
  | name_added(Size)
  | name_removed(Size)
  | inode_freed(Size)
  | run_added(Run)
  | run_removed(Run)

// An inode's link count is the number of names that lead to it. The root's one name is implied.
pub data Tables { links: List<Int>, free_map: FreeMap }

// Returns the tables of a volume with no records at all.
pub fn Tables.new(inode_count: Size, block_count: BlockCount) -> Tables {
  Tables { links: List.filled(inode_count, 0), free_map: FreeMap.new(block_count) }
}

pub fn Tables.apply(edit self, change: Change) {
  match change {
    :name_added(index) => @links[index] += 1
    :name_removed(index) => @links[index] -= 1
    :inode_freed(index) => @links[index] = 0
    :run_added(run) => @free_map.add(run)
    :run_removed(run) => @free_map.remove(run)
  }
}
