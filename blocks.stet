// The bytes in the volume's blocks. A check never touches them.
//
// A damaged free map can give a block to several owners, who then write over each other. So each
// block remembers who wrote to it last, and is copied for that owner before another one writes. An
// owner's own writes go to its copy too, so its bytes are right just if the block agrees with that.

part proofs/blocks

import ./free_map { Run }
import ./inodes { File, Inodes, Owner, Place, blocks_before }

pub type Blocks {
  block_size: Size,
  bytes: List<u8>,

  // The run that each block was last written through, which may have let go of it since.
  last_writers: List<Place?>,

  // What an owner's block would hold if no other had written to it. A healthy volume needs none.
  pub readonly originals: Map<Owner, List<u8>> = Map(),
} where block_size >= 1
  claim @bytes.size == @block_size * @last_writers.size

pub fn Blocks.new(block_count: Size, block_size: Size) -> Blocks {
  Blocks {
    block_size,
    bytes: List.filled(block_count * block_size, u8(0)),
    last_writers: List.filled(block_count, none),
  }
}

pub fn Blocks.needed_for(self, size: Size) -> Size { size.ceil_div(@block_size) }

pub fn Blocks.read(self, file: File) -> List<u8> {
  claim if @fit(file) {
    result.size == file.size and @hold(file, result, file.block_count())
  }

  claim every bytes: List<u8> {
    if @fit(file) and bytes.size == file.size and @hold(file, bytes, file.block_count()) {
      result == bytes
    }
  } by {
    blocks_hold_one_list(self, file, result, bytes)
  }

  var contents = List<u8>()
  contents.reserve(file.size)
  for slot, run in file.runs {
    invariant contents.size == min(file.size, @block_size * blocks_before(file.runs, slot))
    invariant @hold(file, contents, file.block_count())

    whole = @bytes[@block_size * run.first..@block_size * run.end()]
    contents.extend(whole.first_items(file.size - contents.size))
  }

  contents
}

// Says whether any of a file's bytes differs from what was written to it.
pub fn Blocks.is_overwritten(self, inode: Size, file: File) -> Bool {
  claim every bytes: List<u8> {
    if bytes.size == file.size and @were_given(inode, file, bytes, 0) {
      result == not @hold(file, bytes, file.block_count())
    }
  }

  if @originals.is_empty() { return false }

  var left = file.size
  for slot, run in file.runs {
    invariant left == max(file.size - @block_size * blocks_before(file.runs, slot), 0)
    invariant every bytes: List<u8> {
      if bytes.size == file.size and @were_given(inode, file, bytes, 0) {
        @hold(file, bytes, blocks_before(file.runs, slot))
      }
    }

    for block in Int(run.first)..run.end() {
      spec position = blocks_before(file.runs, slot) + block - run.first

      invariant left == max(file.size - @block_size * position, 0)
      invariant every bytes: List<u8> {
        if bytes.size == file.size and @were_given(inode, file, bytes, 0) {
          @hold(file, bytes, position)
        }
      }

      prove file.position(slot, block) is some(found) and found == position
      used = min(left, @block_size)
      left -= used
      original = @originals.get(Owner { place: Place { inode, slot }, block }) else continue
      if @contents(block)[..used] != original[..used] { return true }
    }
  }

  false
}

// Returns the bytes that come after a file's whole blocks, given its last block and its size.
pub fn Blocks.read_tail(self, block: Size, size: Size) -> List<u8> {
  claim result.is_empty() or @is_tail(result, block, size)

  @bytes[@block_size * block..].first_items(size % @block_size)
}

// Puts those bytes in a new block. Their original comes too, so that wrong ones stay wrong.
pub fn Blocks.write_tail(
  edit self,
  volume: Inodes,
  owner: Owner,
  tail: [u8],
  take original: List<u8>?,
) {
  claim if old original is some(bytes) {
    @written(owner) == bytes
  } else {
    tail.is_prefix_of(@written(owner))
  }

  claim @remember_others(old self, volume, owner)

  @write(volume, owner, 0, tail)
  if take original is some(bytes) { @originals[owner] = bytes }
}

// Writes the last bytes of a file that has already grown to hold them. It works backward, so that
// it visits only the blocks that it writes to.
pub fn Blocks.write_end(edit self, volume: Inodes, inode: Size, bytes: [u8]) {
  spec grown = volume.file_at(inode)
  spec start = grown.size - bytes.size
  claim @remember_all_but(old self, volume, inode)
  claim every earlier: List<u8> {
    if @fit(grown) and earlier.size == start and (old self).were_given(inode, grown, earlier, 0) {
      @were_given(inode, grown, earlier + bytes, 0)
    }
  } by {
    writes_join(self, inode, grown, earlier, bytes)
  }

  :file(file) = volume.all[inode] else panic("callers look the file up")
  var left = bytes.size, end = file.size - (@needed_for(file.size) - 1) * @block_size
  for slot, run in reverse file.runs {
    invariant if @fit(file) and left > 0 {
      start + left == @block_size * (blocks_before(file.runs, slot) - 1) + end
    }

    invariant if @fit(file) { @were_given(inode, file, bytes[left..], start + left) }

    for block in reverse Int(run.first)..run.end() {
      invariant @remember_all_but(old self, volume, inode)
        and 0 <= left <= bytes.size
        and 0 < end <= @block_size
      invariant if @fit(file) and left > 0 {
        start + left == @block_size * (blocks_before(file.runs, slot) + block - run.first - 1) + end
      }

      invariant left == bytes.size or end == @block_size
      invariant if @fit(file) { @were_given(inode, file, bytes[left..], start + left) }
      invariant every earlier: List<u8> {
        if @fit(file) and earlier.size == start and (old self).were_given(inode, file, earlier, 0) {
          @were_given(inode, file, earlier, 0)
        }
      }

      if left == 0 { return }
      count = min(left, end)
      owner = Owner { place: Place { inode, slot }, block }
      @write(volume, owner, end - count, bytes[left - count..left])
      left -= count
      end = @block_size
    }
  }
}

// Drops the originals of blocks that a file has let go of.
pub fn Blocks.release(edit self, place: Place, run: Run) {
  claim every other: Owner {
    (other.place == place and run.has(other.block))
      or identical(@written(other), (old self).written(other))
  }

  if @originals.is_empty() { return }
  for block in Int(run.first)..run.end() { @originals.swap_remove(Owner { place, block }) }
}

fn Blocks.contents(self, block: Size) -> [u8] { @bytes[@block_size * block..][..@block_size] }

fn Blocks.write(edit self, volume: Inodes, owner: Owner, at: Size, bytes: [u8]) {
  require at + bytes.size <= @block_size

  // A write is remembered for its owner, and changes nothing that's remembered for another.
  claim appears_at(@written(owner), bytes, at)
  claim every n in 0..min(at, (old self).written(owner).size) {
    @written(owner)[n] == (old self).written(owner)[n]
  }

  claim @remember_others(old self, volume, owner)

  block = owner.block
  if @last_writers[block] is some(place) and place != owner.place {
    other = Owner { place, block }
    if volume.has_owner(other) and not @originals.has(other) {
      @originals[other] = copy @contents(block)
    }
  }

  @last_writers[block] = owner.place
  @bytes[@block_size * block + at..][..bytes.size].copy_from(bytes)
  prove every other: Size { other == block or @lying(other) == (old self).lying(other) } by {
    scaling_keeps_order(other, block, @block_size)
  }

  proof scaling_keeps_order(block, @last_writers.size, @block_size)
  if edit @originals.get(owner) is some(original) { original[at..][..bytes.size].copy_from(bytes) }
}
