// Which blocks a file has. A block's position is the number of the file's blocks before it.

part proofs/extents

import ./free_map { Run }
import ./gap_list { GapList }

// A run of a file's blocks, and the position of its first.
pub data Extent { start: Size, run: Run }

pub fn Extent.end(self) -> Int { @start + @run.count }

pub fn Extent.block_at(self, position: Size) -> Int { @run.first + position - @start }

// `extents` has just enough blocks for `size` bytes, in order. An extent's index there is its slot.
pub type File { pub readonly size: Size, pub readonly extents: GapList<Extent> }
  claim every slot, extent in @extents.all() { extent.start == @blocks_before(slot) }
  claim every later in 0..@extents.size() {
    every slot in 0..later { @extents.all()[slot].end() <= @extents.all()[later].start }
  }

pub const empty_file = File { size: 0, extents: GapList() }

pub fn File.block_count(self) -> Int {
  if @extents.last() is some(last) { last.end() } else { 0 }
}

pub fn File.set_size(edit self, size: Size) { @size = size }

// Returns the block at a position, unless the file is shorter than that.
pub fn File.find_block(self, position: Size) -> Size? {
  claim result == @block_at(position)

  last = try @extents.last()
  if position >= last.end() { return none }

  // Every write to a reused block asks this, and most files have just one run.
  if position >= last.start { return last.block_at(position) }
  @extents.at(@find_slot(position)).block_at(position)
}

fn File.find_slot(self, position: Size) -> Size {
  proved require position < @block_count()

  claim result < @extents.size() and @extents.all()[result].has(position)

  @extents.partition_point(extent => extent.end() <= position)
}

// Adds blocks at the end, as part of the last run if they follow on from it.
pub fn File.push_run(edit self, run: Run) {
  claim @extends(old self, run)

  if @extents.last() is some(last) and last.run.joined(run) is some(longer) {
    @extents.set(@extents.size() - 1, Extent { ..last, run: longer })
  } else {
    @extents.push(Extent { start: @block_count(), run })
  }
}

// Takes at most `limit` blocks off the end of the last run, and returns them.
pub fn File.pop_run(edit self, limit: Size) -> Extent {
  require limit >= 1

  claim (old self).extends(self, result.run) and result.start == @block_count()

  last = @extents.pop() else panic("a file has enough blocks for its size")
  if last.run.count <= limit { return last }
  (kept, taken) = last.split(last.end() - limit)
  @extents.push(kept)
  taken
}

// Puts a run of one block in place of the block at a position. Returns how many extents that
// shifted along the list.
pub fn File.replace_block(edit self, position: Size, run: Run) -> Int {
  require position < @block_count() and run.count == 1

  claim @has_replaced(old self, position, run.first)

  shifted = @split_at(position) + @split_at(position + 1)
  slot = @find_slot(position)
  @set_run(slot, run)
  shifted + @join_to_previous(slot)
}

fn File.set_run(edit self, slot: Size, run: Run) {
  proved require slot < @extents.size() and @extents.all()[slot].run.count == 1 and run.count == 1

  claim @has_replaced(old self, (old @extents).all()[slot].start, run.first)

  @extents.set(slot, Extent { ..@extents.at(slot), run })
}

// Makes a run begin at a position, unless the file ends there.
fn File.split_at(edit self, position: Size) -> Size {
  claim @has_same_blocks(old self) and @breaks_at(position)
  claim every other: Size {
    if (old self).breaks_at(other) { @breaks_at(other) }
  }

  if position >= @block_count() { return 0 }
  slot = @find_slot(position)
  if @extents.at(slot).start == position { return 0 }
  (before, after) = @extents.at(slot).split(position)
  @extents.set(slot, before)
  @extents.insert(slot + 1, after)
}

// This keeps a file that moves a block at a time from ending up with a run for each.
fn File.join_to_previous(edit self, slot: Size) -> Size {
  claim @has_same_blocks(old self)

  if slot == 0 { return 0 }
  previous = @extents.at(slot - 1)
  run = previous.run.joined(@extents.at(slot).run) else return 0
  @extents.set(slot - 1, Extent { ..previous, run })
  @extents.remove(slot)
}

// Returns the blocks before a position, and the rest.
fn Extent.split(self, position: Int) -> (Extent, Extent) {
  before = Run { first: @run.first, count: u8(position - @start) }
  after = Run { first: u32(before.end()), count: @run.count - before.count }
  (Extent { start: @start, run: before }, Extent { start: position, run: after })
}
