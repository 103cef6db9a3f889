// Which block is at each position of a file, for claims about its bytes.

part of extents

pub spec fn Extent.has(self, position: Int) -> Bool { @start <= position < @start + @run.count }

// How many blocks the extents before a slot have.
pub spec fn File.blocks_before(self, slot: Int) -> Int {
  if 0 < slot <= @extents.size { @extents[slot - 1].end() } else { 0 }
}

pub spec fn File.block_at(self, position: Int) -> Size? {
  opaque

  claim (result is not none) == (0 <= position < @block_count())
  claim every extent in @extents {
    if extent.has(position) { result == extent.block_at(position) }
  }

  if not 0 <= position < @block_count() { return none }
  @extents[@slot_of(position, @extents.size)].block_at(position)
}

// The slot, among those before `end`, whose run has the block at a position.
spec fn File.slot_of(self, position: Int, end: Int) -> Int {
  claim if 0 <= position < @blocks_before(end) {
    0 <= result < end and @extents[result].has(position)
  }

  if end > 0 and position < @blocks_before(end - 1) { @slot_of(position, end - 1) } else { end - 1 }
}

// Its first blocks are those of a shorter file.
pub spec fn File.starts_with(self, shorter: File) -> Bool {
  @size == shorter.size and shorter.block_count() <= @block_count() and every position: Size {
    if position < shorter.block_count() { @block_at(position) == shorter.block_at(position) }
  }
}

// It has the blocks of a shorter file, and then those of an extent.
pub spec fn File.extends(self, shorter: File, last: Extent) -> Bool {
  @starts_with(shorter)
    and last.start == shorter.block_count()
    and last.end() == @block_count()
    and @block_at(last.start) == Int(last.run.first)
}
