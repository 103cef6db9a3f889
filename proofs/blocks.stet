// What the blocks hold, and what their owners wrote there, as claims need it said.

part of blocks

pub spec fn Blocks.lying(self, block: Size) -> [u8] {
  start = @block_size * block
  if start + @block_size <= @bytes.size { @bytes[start..start + @block_size] } else { [] }
}

// What's known of an owner's writes to its block.
pub spec fn Blocks.written(self, owner: Owner, block: Size) -> [u8] {
  opaque

  if @originals.get(owner) is some(original) { return original }
  if @last_writers.get(block) is some(some(writer)) and writer == owner {
    @lying(block)
  } else {
    []
  }
}

// A block that starts at `start` in a file agrees with bytes that start at `from`, where they meet.
spec fn agree(block: [u8], start: Int, block_size: Int, bytes: [u8], from: Int) -> Bool {
  every n in 0..bytes.size {
    if start <= from + n < start + block_size {
      from + n - start < block.size and block[from + n - start] == bytes[n]
    }
  }
}

// These bytes were written to a file's blocks, from an offset on.
pub spec fn Blocks.were_given(self, inode: Size, file: File, bytes: [u8], from: Int) -> Bool {
  every position: Size {
    if file.block_at(position) is some(block) {
      agree(
        @written(Owner { inode, position }, block),
        @block_size * position,
        @block_size,
        bytes,
        from,
      )
    }
  }
}

// These bytes lie in a file's blocks, as far as the position `end`.
pub spec fn Blocks.hold(self, file: File, bytes: [u8], end: Int) -> Bool {
  every position: Size {
    if file.block_at(position) is some(block) and position < end {
      agree(@lying(block), @block_size * position, @block_size, bytes, 0)
    }
  }
}

// A file has just enough blocks for its size.
pub spec fn Blocks.fit(self, file: File) -> Bool {
  claim result == (file.block_count() == @needed_for(file.size))

  @block_size * file.block_count() - @block_size < file.size <= @block_size * file.block_count()
}

// A file of this size ends partway through its last block, and these are its bytes there.
pub spec fn Blocks.is_tail(self, bytes: [u8], block: Size, size: Size) -> Bool {
  bytes.size > 0 and bytes.size == size % @block_size and bytes.is_prefix_of(@lying(block))
}

// What every other owner wrote is still known.
spec fn Blocks.remember_others(self, before: Blocks, volume: Inodes, owner: Owner) -> Bool {
  every other: Owner {
    if other != owner and volume.block_of(other) is some(block) {
      identical(@written(other, block), before.written(other, block))
    }
  }
}

// What the owners in other inodes wrote is still known.
pub spec fn Blocks.remember_all_but(self, before: Blocks, volume: Inodes, inode: Size) -> Bool {
  @block_size == before.block_size and every owner: Owner {
    if owner.inode != inode and volume.block_of(owner) is some(block) {
      identical(@written(owner, block), before.written(owner, block))
    }
  }
}

// What an owner wrote to one block is now in another, and that's the only block that has changed.
pub spec fn Blocks.has_put_back(
  self,
  before: Blocks,
  volume: Inodes,
  owner: Owner,
  from: Size,
  to: Size,
) -> Bool {
  was = before.written(owner, from)
  @block_size == before.block_size
    and was.is_prefix_of(@written(owner, to))
    and was.is_prefix_of(@lying(to))
    and @remember_others(before, volume, owner)
    and every block: Size { block == to or @lying(block) == before.lying(block) }
}

// Each of a file's bytes is in one of its blocks, so they can't hold two different lists.
pub proof fn blocks_hold_one_list(store: Blocks, file: File, a: [u8], b: [u8]) {
  require store.fit(file) and a.size == file.size and b.size == file.size
  require store.hold(file, a, file.block_count()) and store.hold(file, b, file.block_count())

  claim a == b

  prove every n in 0..a.size { a[n] == b[n] } by {
    prove file.block_at(n / store.block_size) is not none
  }
}

proof fn writes_join(store: Blocks, inode: Size, file: File, a: [u8], b: [u8]) {
  require store.were_given(inode, file, a, 0) and store.were_given(inode, file, b, a.size)

  claim store.were_given(inode, file, a + b, 0)
}

// A file's last bytes have gone from one block to another, and its earlier blocks are as they were.
pub proof fn tail_moves(
  before: Blocks,
  after: Blocks,
  was: File,
  now: File,
  last: Owner,
  bytes: [u8],
) {
  require after.block_size == before.block_size and bytes.size % before.block_size > 0
  require before.fit(was)
    and bytes.size == was.size
    and before.were_given(last.inode, was, bytes, 0)
  require last.position == was.block_count() - 1
  require was.block_at(last.position) is some(from)
    and now.block_at(last.position) is some(to)
    and every n in 0..min(bytes.size % before.block_size, before.written(last, from).size) {
      n < after.written(last, to).size
        and after.written(last, to)[n] == before.written(last, from)[n]
    }

  require every position: Size {
    owner = Owner { inode: last.inode, position }
    if now.block_at(position) is some(block) and position < last.position {
      was.block_at(position) == block
        and identical(after.written(owner, block), before.written(owner, block))
    }
  }

  claim after.were_given(last.inode, now, bytes, 0)
}
