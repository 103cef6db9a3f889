// The bytes in the volume's blocks. A check never touches them, but a salvage does.
//
// A damaged free map can give a block to several owners, who then write over each other. So each
// block remembers who wrote to it last, and is copied for that owner before another one writes. An
// owner's own writes go to its copy too, so its bytes are right just if the block agrees with that.

part proofs/blocks

import ./extents { Extent, File }
import ./inodes { Inodes, Owner }
import ./originals { Originals }

pub type Blocks {
  block_size: Size,
  bytes: List<u8>,

  // The owner that last wrote to each block, which may have let go of it since.
  last_writers: List<Owner?>,

  // What an owner's block would hold if no other had written to it. A healthy volume needs none.
  pub readonly originals: Originals,
} where block_size >= 1
  claim @bytes.size == @block_size * @last_writers.size

pub fn Blocks.new(block_count: Size, block_size: Size) -> Blocks {
  Blocks {
    block_size,
    bytes: List.filled(block_count * block_size, u8(0)),
    last_writers: List.filled(block_count, none),
    originals: Originals(block_size),
  }
}

pub fn Blocks.needed_for(self, size: Size) -> Size { size.ceil_div(@block_size) }

pub fn Blocks.read(self, file: File) -> List<u8> {
  claim if @fit(file) {
    result.size == file.size and @hold(file, result, file.block_count())
  }

  claim every bytes: List<u8> {
    if @fit(file) and bytes.size == file.size and @hold(file, bytes, file.block_count()) {
      result == bytes
    }
  } by {
    blocks_hold_one_list(self, file, result, bytes)
  }

  var contents = List<u8>()
  contents.reserve(file.size)
  for slot in 0..file.extents.size() {
    invariant contents.size == min(file.size, @block_size * file.blocks_before(slot))
    invariant @hold(file, contents, file.block_count())

    run = file.extents.at(slot).run
    whole = @bytes[@block_size * run.first..@block_size * run.end()]
    contents.extend(whole.first_items(file.size - contents.size))
  }

  contents
}

// Says whether any of a file's bytes differs from what was written to it.
pub fn Blocks.is_overwritten(self, inode: Size, file: File) -> Bool {
  claim every bytes: List<u8> {
    if bytes.size == file.size and @were_given(inode, file, bytes, 0) {
      result == not @hold(file, bytes, file.block_count())
    }
  }

  if @originals.is_empty() { return false }

  for slot in 0..file.extents.size() {
    invariant every bytes: List<u8> {
      if bytes.size == file.size and @were_given(inode, file, bytes, 0) {
        @hold(file, bytes, file.blocks_before(slot))
      }
    }

    extent = file.extents.at(slot)
    for position in extent.start..extent.end() {
      invariant every bytes: List<u8> {
        if bytes.size == file.size and @were_given(inode, file, bytes, 0) {
          @hold(file, bytes, position)
        }
      }

      if @is_wrong(Owner { inode, position }, extent.block_at(position), file.size) { return true }
    }
  }

  false
}

// Says whether an owner's block differs from what it wrote there, given its file's size.
pub fn Blocks.is_wrong(self, owner: Owner, block: Size, size: Size) -> Bool {
  original = @originals.get(owner) else return false
  used = min(size - @block_size * owner.position, @block_size)
  @contents(block)[..used] != original[..used]
}

// Returns the bytes that come after a file's whole blocks, given its last block and its size.
pub fn Blocks.read_tail(self, block: Size, size: Size) -> List<u8> {
  claim result.is_empty() or @is_tail(result, block, size)

  @bytes[@block_size * block..].first_items(size % @block_size)
}

// Puts those bytes in a new block. Their original comes too, so that wrong ones stay wrong.
pub fn Blocks.write_tail(
  edit self,
  volume: Inodes,
  owner: Owner,
  block: Size,
  tail: [u8],
  original: List<u8>?,
) {
  claim if original is some(bytes) {
    @written(owner, block) == bytes
  } else {
    tail.is_prefix_of(@written(owner, block))
  }

  claim @remember_others(old self, volume, owner)

  @write(volume, owner, block, 0, tail)
  if original is some(bytes) { @originals.put(owner, bytes) }
}

// Writes the last bytes of a file that has already grown to hold them. It works backward, so that
// it visits only the blocks that it writes to.
pub fn Blocks.write_end(edit self, volume: Inodes, inode: Size, bytes: [u8]) {
  spec grown = volume.file_at(inode)
  spec start = grown.size - bytes.size
  claim @remember_all_but(old self, volume, inode)
  claim if (old @originals).is_empty() and volume.has_sole_owners() { @originals.is_empty() }
  claim every earlier: List<u8> {
    if @fit(grown) and earlier.size == start and (old self).were_given(inode, grown, earlier, 0) {
      @were_given(inode, grown, earlier + bytes, 0)
    }
  } by {
    writes_join(self, inode, grown, earlier, bytes)
  }

  :file(file) = volume.all[inode] else panic("callers look the file up")
  var left = bytes.size, end = file.size - (@needed_for(file.size) - 1) * @block_size
  for slot in reverse 0..file.extents.size() {
    invariant if @fit(file) and left > 0 {
      start + left == @block_size * (file.blocks_before(slot) - 1) + end
    }

    invariant if @fit(file) { @were_given(inode, file, bytes[left..], start + left) }

    extent = file.extents.at(slot)
    for position in reverse extent.start..extent.end() {
      invariant @remember_all_but(old self, volume, inode)
        and 0 <= left <= bytes.size
        and 0 < end <= @block_size
      invariant if @fit(file) and left > 0 { start + left == @block_size * (position - 1) + end }

      invariant left == bytes.size or end == @block_size
      invariant if @fit(file) { @were_given(inode, file, bytes[left..], start + left) }
      invariant every earlier: List<u8> {
        if @fit(file) and earlier.size == start and (old self).were_given(inode, file, earlier, 0) {
          @were_given(inode, file, earlier, 0)
        }
      }

      if left == 0 { return }
      count = min(left, end)
      owner = Owner { inode, position }
      @write(volume, owner, extent.block_at(position), end - count, bytes[left - count..left])
      left -= count
      end = @block_size
    }
  }
}

// Gives the block `to` what an owner wrote to the block `from`, which may be the same one. Its
// original is then no longer needed.
pub fn Blocks.put_back(edit self, volume: Inodes, owner: Owner, from: Size, to: Size) {
  claim @has_put_back(old self, volume, owner, from, to)

  bytes = copy (@originals.get(owner) else @contents(from))
  @originals.remove(owner)
  @write(volume, owner, to, 0, bytes)
}

// Drops the originals of blocks that a file has let go of.
pub fn Blocks.release(edit self, inode: Size, extent: Extent) {
  claim every other: Owner {
    every block: Size {
      (other.inode == inode and extent.has(other.position))
        or identical(@written(other, block), (old self).written(other, block))
    }
  }

  claim if (old @originals).is_empty() { @originals.is_empty() }

  if @originals.is_empty() { return }
  for position in extent.start..extent.end() { @originals.remove(Owner { inode, position }) }
}

fn Blocks.contents(self, block: Size) -> [u8] { @bytes[@block_size * block..][..@block_size] }

fn Blocks.write(edit self, volume: Inodes, owner: Owner, block: Size, at: Size, bytes: [u8]) {
  require at + bytes.size <= @block_size

  // A write is remembered for its owner, and changes nothing that's remembered for another.
  claim appears_at(@written(owner, block), bytes, at)
  claim every n in 0..min(at, (old self).written(owner, block).size) {
    @written(owner, block)[n] == (old self).written(owner, block)[n]
  }

  claim @remember_others(old self, volume, owner)
  claim appears_at(@lying(block), bytes, at)
  claim every other: Size { other == block or @lying(other) == (old self).lying(other) }
  claim if (old @originals).is_empty()
      and volume.has_sole_owners()
      and volume.block_of(owner) == block {
    @originals.is_empty()
  }

  if @last_writers[block] is some(other) and other != owner {
    if volume.find_block(other) == block and not @originals.has(other) {
      @originals.put(other, copy @contents(block))
    }
  }

  @last_writers[block] = owner
  @bytes[@block_size * block + at..][..bytes.size].copy_from(bytes)
  prove every other: Size { other == block or @lying(other) == (old self).lying(other) } by {
    scaling_keeps_order(other, block, @block_size)
  }

  proof scaling_keeps_order(block, @last_writers.size, @block_size)
  @originals.write(owner, at, bytes)
}
