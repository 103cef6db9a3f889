// What the blocks hold, and what their owners wrote there, as claims need it said.

part of blocks

spec fn Blocks.lying(self, block: Size) -> [u8] {
  start = @block_size * block
  if start + @block_size <= @bytes.size { @bytes[start..start + @block_size] } else { [] }
}

// What's known of an owner's writes to its block.
pub spec fn Blocks.written(self, owner: Owner) -> [u8] {
  opaque

  if @originals.get(owner) is some(original) { return original }
  if @last_writers.get(owner.block) is some(some(place)) and place == owner.place {
    @lying(owner.block)
  } else {
    []
  }
}

// A block that starts at `start` in a file agrees with bytes that start at `from`, where they meet.
spec fn agree(block: [u8], start: Int, block_size: Int, bytes: [u8], from: Int) -> Bool {
  every n in 0..bytes.size {
    if start <= from + n < start + block_size {
      from + n - start < block.size and block[from + n - start] == bytes[n]
    }
  }
}

// These bytes were written to a file's blocks, from an offset on.
pub spec fn Blocks.were_given(self, inode: Size, file: File, bytes: [u8], from: Int) -> Bool {
  every slot: Size {
    every block: Size {
      if file.position(slot, block) is some(position) {
        agree(
          @written(Owner { place: Place { inode, slot }, block }),
          @block_size * position,
          @block_size,
          bytes,
          from,
        )
      }
    }
  }
}

// These bytes lie in a file's blocks, as far as the position `end`.
spec fn Blocks.hold(self, file: File, bytes: [u8], end: Int) -> Bool {
  every slot: Size {
    every block: Size {
      if file.position(slot, block) is some(position) and position < end {
        agree(@lying(block), @block_size * position, @block_size, bytes, 0)
      }
    }
  }
}

// A file has just enough blocks for its size.
pub spec fn Blocks.fit(self, file: File) -> Bool {
  claim result == (file.block_count() == @needed_for(file.size))

  @block_size * file.block_count() - @block_size < file.size <= @block_size * file.block_count()
}

// A file of this size ends partway through its last block, and these are its bytes there.
pub spec fn Blocks.is_tail(self, bytes: [u8], block: Size, size: Size) -> Bool {
  bytes.size > 0 and bytes.size == size % @block_size and bytes.is_prefix_of(@lying(block))
}

// What every other owner wrote is still known.
spec fn Blocks.remember_others(self, before: Blocks, volume: Inodes, owner: Owner) -> Bool {
  every other: Owner {
    if other != owner and volume.position(other) is not none {
      identical(@written(other), before.written(other))
    }
  }
}

// What the owners in other inodes wrote is still known.
pub spec fn Blocks.remember_all_but(self, before: Blocks, volume: Inodes, inode: Size) -> Bool {
  @block_size == before.block_size and every owner: Owner {
    if owner.place.inode != inode and volume.position(owner) is not none {
      identical(@written(owner), before.written(owner))
    }
  }
}

// Each of a file's bytes is in one of its blocks, so they can't hold two different lists.
pub proof fn blocks_hold_one_list(store: Blocks, file: File, a: [u8], b: [u8]) {
  require store.fit(file) and a.size == file.size and b.size == file.size
  require store.hold(file, a, file.block_count()) and store.hold(file, b, file.block_count())

  claim a == b

  prove every n in 0..a.size { a[n] == b[n] } by {
    position = n / store.block_size
    slot = inodes.slot_of(file.runs, position, file.runs.size)
    block = file.runs[slot].first + position - blocks_before(file.runs, slot)
    prove file.position(slot, block) is some(found) and found == position
  }
}

proof fn writes_join(store: Blocks, inode: Size, file: File, a: [u8], b: [u8]) {
  require store.were_given(inode, file, a, 0) and store.were_given(inode, file, b, a.size)

  claim store.were_given(inode, file, a + b, 0)
}

// A file's last bytes have gone from one owner to another, and its earlier blocks are as they were.
pub proof fn tail_moves(
  before: Blocks,
  after: Blocks,
  was: File,
  now: File,
  from: Owner,
  to: Owner,
  bytes: [u8],
) {
  spec inode = from.place.inode
  spec last = was.block_count() - 1

  require after.block_size == before.block_size and bytes.size % before.block_size > 0
  require before.fit(was) and bytes.size == was.size and before.were_given(inode, was, bytes, 0)
  require was.position(from.place.slot, from.block) is some(position) and position == last
  require every n in 0..min(bytes.size % before.block_size, before.written(from).size) {
    n < after.written(to).size and after.written(to)[n] == before.written(from)[n]
  }

  require every slot: Size {
    every block: Size {
      owner = Owner { place: Place { inode, slot }, block }
      if now.position(slot, block) is some(position) {
        if position < last {
          was.position(slot, block) == now.position(slot, block)
            and identical(after.written(owner), before.written(owner))
        } else {
          position > last or owner == to
        }
      }
    }
  }

  claim after.were_given(inode, now, bytes, 0)

  prove agree(after.written(to), before.block_size * last, before.block_size, bytes, 0)
}
