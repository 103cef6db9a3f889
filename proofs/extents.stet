// Which block is at each position of a file, for claims about its bytes.

part of extents

pub spec fn Extent.has(self, position: Int) -> Bool { @start <= position < @start + @run.count }

// How many blocks the extents before a slot have.
pub spec fn File.blocks_before(self, slot: Int) -> Int {
  if 0 < slot <= @extents.all().size { @extents.all()[slot - 1].end() } else { 0 }
}

pub spec fn File.block_at(self, position: Int) -> Size? {
  opaque

  claim (result is not none) == (0 <= position < @block_count())
  claim every extent in @extents.all() {
    if extent.has(position) { result == extent.run.first + position - extent.start }
  }

  if not 0 <= position < @block_count() { return none }
  Extent { start, run } = @extents.all()[@slot_of(position, @extents.all().size)]
  run.first + position - start
}

// The slot, among those before `end`, whose run has the block at a position.
spec fn File.slot_of(self, position: Int, end: Int) -> Int {
  claim if 0 <= position < @blocks_before(end) {
    0 <= result < end and @extents.all()[result].has(position)
  }

  if end > 0 and position < @blocks_before(end - 1) { @slot_of(position, end - 1) } else { end - 1 }
}

// Its first blocks are those of a shorter file.
pub spec fn File.starts_with(self, shorter: File) -> Bool {
  @size == shorter.size and shorter.block_count() <= @block_count() and every position: Size {
    if position < shorter.block_count() { @block_at(position) == shorter.block_at(position) }
  }
}

// It has the blocks of a shorter file, and then those of a run.
pub spec fn File.extends(self, shorter: File, run: Run) -> Bool {
  @starts_with(shorter)
    and @block_count() == shorter.block_count() + run.count
    and @block_at(shorter.block_count()) == Int(run.first)
}

// How many of its positions have a block.
pub spec fn File.owners(self, block: Int) -> Int {
  @extents.all().count(extent => extent.run.has(block))
}

// No run has both this position and the one before it.
spec fn File.breaks_at(self, position: Int) -> Bool {
  every extent in @extents.all() { not extent.start < position < extent.end() }
}

// It has the same blocks, however they're grouped into runs.
spec fn File.has_same_blocks(self, before: File) -> Bool {
  @size == before.size
    and @block_count() == before.block_count()
    and (every position: Size { @block_at(position) == before.block_at(position) })
    and every block: Size { @owners(block) == before.owners(block) }
}

// It has the same blocks but for the one at a position.
pub spec fn File.has_replaced(self, before: File, changed: Int, to: Size) -> Bool {
  @size == before.size
    and @block_count() == before.block_count()
    and @block_at(changed) == to
    and (every position: Size {
      position == changed or @block_at(position) == before.block_at(position)
    })
    and every block: Size {
      @owners(block)
        == before.owners(block) + Int(block == to) - Int(before.block_at(changed) == block)
    }
}

pub proof fn positions_are_owners(file: File, a: Size, b: Size, block: Size) {
  claim file.owners(block)
    >= Int(file.block_at(a) == block) + Int(a != b and file.block_at(b) == block)
}
