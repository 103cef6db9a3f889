// How much of each inode a scan or a salvage has to read, for the inodes that have grown ahead of
// it. Clearing them takes constant time, so it doesn't matter how many a canceled run leaves.

pub const no_limit: Size = Size.largest()

// A limit only holds in the round that set it.
data Entry { round: Int, limit: Size }

pub type Limits { round: Int = 1, entries: List<Entry> }
  claim every entry in @entries { entry.round <= @round }

pub spec fn Limits.all(self) -> List<Int> {
  @entries.map(entry => if entry.round == @round { entry.limit } else { no_limit })
}

pub fn Limits.new(inode_count: Size) -> Limits {
  Limits { entries: List.filled(inode_count, Entry { round: 0, limit: 0 }) }
}

pub fn Limits.get(self, inode: Size) -> Size {
  claim inode < @all().size and result == @all()[inode]

  entry = @entries[inode]
  if entry.round == @round { entry.limit } else { no_limit }
}

// An inode whose limit is already lower keeps that.
pub fn Limits.lower(edit self, inode: Size, limit: Size) {
  claim inode < @all().size and @all().size == (old self).all().size
  claim every index, was in (old self).all() {
    @all()[index] == if index == inode { min(was, limit) } else { was }
  }

  @entries[inode] = Entry { round: @round, limit: min(@get(inode), limit) }
}

pub fn Limits.clear(edit self) {
  claim @all().size == (old self).all().size and every limit in @all() { limit == no_limit }

  @round += 1
}
