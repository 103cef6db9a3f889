// How each entry of the shadow tables splits into what's left over and what has been counted since.

part of leftovers

pub spec fn Leftovers.include_link(self, inode: Size) -> Bool {
  @may_exist and @links_swept.get(inode) != @cancels
}

pub spec fn Leftovers.include_block(self, block: Size) -> Bool {
  @may_exist and @words_swept.get(block / word_bits) != @cancels
}

pub spec fn Leftovers.include(self, record: Record) -> Bool {
  match record {
    :name(inode) => @include_link(inode)
    :dead_name => false
    :run(run) => @may_exist and @words_swept.get(run.word()) != @cancels
  }
}

pub spec fn Leftovers.links_counted(self, shadow: Tables, inode: Size) -> Int {
  if @include_link(inode) { 0 } else { shadow.link_count(inode) }
}

pub spec fn Leftovers.owners_counted(self, shadow: Tables, block: Size) -> Int {
  if @include_block(block) { 0 } else { shadow.free_map.owners(block) }
}

// Leftovers aside, the tables have each record of a region exactly once, and nothing else.
pub spec fn Leftovers.leave_exact(self, shadow: Tables, volume: Inodes, region: Region) -> Bool {
  shadow.free_map.is_consistent()
    and (every inode: Size {
      @links_counted(shadow, inode) == count(volume, region, :inode(inode))
    })
    and (every block: Size {
      @owners_counted(shadow, block) == count(volume, region, :block(block))
    })
}

// Leftovers aside, the tables are empty.
pub spec fn Leftovers.leave_empty(self, shadow: Tables) -> Bool {
  shadow.free_map.is_consistent()
    and (every inode: Size { @links_counted(shadow, inode) == 0 })
    and (every block: Size { @owners_counted(shadow, block) == 0 })
}

// Each leftover that isn't empty has a record that will lead a scan to it.
pub spec fn Leftovers.will_be_swept(self, shadow: Tables, volume: Inodes) -> Bool {
  (every inode: Size {
    if @include_link(inode) and shadow.link_count(inode) != 0 {
      count(volume, everywhere(), :inode(inode)) > 0
    }
  })
    and every block: Size {
      if @include_block(block) and shadow.free_map.owners(block) != 0 {
        count(volume, everywhere(), :block(block)) > 0
      }
    }
}

// Each leftover was one before, and hasn't changed.
pub spec fn Leftovers.are_among(self, shadow: Tables, before: Leftovers, was: Tables) -> Bool {
  @may_exist == before.may_exist
    and (every inode: Size {
      if @include_link(inode) {
        before.include_link(inode) and shadow.link_count(inode) == was.link_count(inode)
      }
    })
    and every block: Size {
      if @include_block(block) {
        before.include_block(block) and shadow.free_map.owners(block) == was.free_map.owners(block)
      }
    }
}

// Some leftovers may have been swept, and nothing else has changed.
pub spec fn Leftovers.are_swept_from(self, shadow: Tables, before: Leftovers, was: Tables) -> Bool {
  @are_among(shadow, before, was)
    and shadow.free_map.block_count == was.free_map.block_count
    and (shadow.free_map.is_consistent() or not was.free_map.is_consistent())
    and (every inode: Size {
      @links_counted(shadow, inode) == before.links_counted(was, inode)
    })
    and every block: Size {
      @owners_counted(shadow, block) == before.owners_counted(was, block)
    }
}

// The change is to an entry that has to be swept first.
pub spec fn Leftovers.are_hit_by(self, change: Change) -> Bool {
  match change {
    :added(_, record) | :removed(_, record) => @include(record)
    :allocated(_) => false
    :freed(inode) => @include_link(inode)
  }
}
