// What the blocks hold, and what their owners wrote there, as claims need it said.

part of blocks

spec fn Blocks.lying(self, block: Size) -> [u8] {
  start = @block_size * block
  if start + @block_size <= @bytes.size { @bytes[start..start + @block_size] } else { [] }
}

// What's known of an owner's writes to its block.
pub spec fn Blocks.written(self, owner: Owner) -> [u8] {
  opaque

  if @originals.get(owner) is some(original) { return original }
  if @last_writers.get(owner.block) is some(some(place)) and place == owner.place {
    @lying(owner.block)
  } else {
    []
  }
}

// A block that starts at `start` in a file agrees with bytes that start at `from`, where they meet.
spec fn agree(block: [u8], start: Int, block_size: Int, bytes: [u8], from: Int) -> Bool {
  every n in 0..bytes.size {
    if start <= from + n < start + block_size {
      from + n - start < block.size and block[from + n - start] == bytes[n]
    }
  }
}

// These bytes were written to a file's blocks, from an offset on.
pub spec fn Blocks.were_given(self, inode: Size, file: File, bytes: [u8], from: Int) -> Bool {
  every slot: Size {
    every block: Size {
      if file.position(slot, block) is some(position) {
        agree(
          @written(Owner { place: Place { inode, slot }, block }),
          @block_size * position,
          @block_size,
          bytes,
          from,
        )
      }
    }
  }
}

// These bytes lie in a file's blocks, as far as the position `end`.
spec fn Blocks.hold(self, file: File, bytes: [u8], end: Int) -> Bool {
  every slot: Size {
    every block: Size {
      if file.position(slot, block) is some(position) and position < end {
        agree(@lying(block), @block_size * position, @block_size, bytes, 0)
      }
    }
  }
}

// A file has just enough blocks for its size.
pub spec fn Blocks.fit(self, file: File) -> Bool {
  @block_size * file.block_count() - @block_size < file.size <= @block_size * file.block_count()
}

// What the owners in other inodes wrote is still known.
pub spec fn Blocks.remember_all_but(self, before: Blocks, volume: Inodes, inode: Size) -> Bool {
  @block_size == before.block_size and every owner: Owner {
    if owner.place.inode != inode and volume.position(owner) is not none {
      identical(@written(owner), before.written(owner))
    }
  }
}

// Each of a file's bytes is in one of its blocks, so they can't hold two different lists.
pub proof fn blocks_hold_one_list(store: Blocks, file: File, a: [u8], b: [u8]) {
  require store.fit(file) and a.size == file.size and b.size == file.size
  require store.hold(file, a, file.block_count()) and store.hold(file, b, file.block_count())

  claim a == b

  prove every n in 0..a.size { a[n] == b[n] } by {
    position = n / store.block_size
    slot = inodes.slot_of(file.runs, position, file.runs.size)
    block = file.runs[slot].first + position - blocks_before(file.runs, slot)
    prove file.position(slot, block) is some(found) and found == position
  }
}
