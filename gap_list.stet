// A list that keeps its spare room where it was last edited, as a text editor's gap buffer does.
// An insertion or a removal then shifts only the items between there and the new place, so one pass
// of them through the list takes time in step with its size.

pub type GapList<Item: Plain> { cells: List<Item> = [], gap_start: Size = 0, gap_size: Size = 0 }
  // A gap always has an item after it, so the last item is as quick to reach as a plain list's.
  claim @gap_start + @gap_size + Int(@gap_size > 0) <= @cells.size

pub spec fn GapList.all(self) -> [Item] {
  opaque

  claim result.size == @size()
  claim every index in 0..result.size { identical(result[index], @cells[@cell_of(index)]) }

  @cells[..@gap_start] + @cells[@gap_end()..]
}

pub fn GapList.new() -> GapList<Item> { GapList {} }

pub fn GapList.size(self) -> Size { @cells.size - @gap_size }

pub fn GapList.at(self, index: Size) -> Item {
  claim index < @size() and identical(result, @all()[index])

  @cells[@cell_of(index)]
}

pub fn GapList.get(self, index: Size) -> Item? {
  claim identical(result, @all().get(index))

  @cells.get(@cell_of(index))
}

pub fn GapList.last(self) -> Item? {
  claim identical(result, @all().last())

  @cells.last()
}

// Returns how many items pass a test, if those all come before the rest.
pub fn GapList.partition_point(self, passes: fn(Item) -> Bool) -> Size {
  if @gap_start > 0 and not passes(@cells[@gap_start - 1]) {
    @cells[..@gap_start].partition_point(passes)
  } else {
    @gap_start + @cells[@gap_end()..].partition_point(passes)
  }
}

pub fn GapList.set(edit self, index: Size, item: Item) {
  claim index < @size() and identical(@all(), (old self).all().with_item_at(index, item))

  @cells[@cell_of(index)] = item
}

// The edits at the end don't move the gap, so they can come between those of a pass.
pub fn GapList.push(edit self, item: Item) {
  claim identical(@all(), (old self).all() + [item])

  @cells.push(item)
}

pub fn GapList.pop(edit self) -> Item? {
  claim identical(result, (old self).last())
  claim identical(@all(), (old self).all()[..max((old self).size() - 1, 0)])

  item = @cells.pop()
  if @gap_start + @gap_size >= @cells.size {
    @cells.truncate(@cells.size - @gap_size)
    (@gap_start, @gap_size) = (0, 0)
  }

  item
}

// Returns how many items it shifted.
pub fn GapList.insert(edit self, index: Size, item: Item) -> Size {
  require index <= @size()

  claim identical(@all(), (old self).all()[..index] + [item] + (old self).all()[index..])

  if index == @size() {
    @push(item)
    return 0
  }

  shifted = if @gap_size == 0 { @open_gap(index, item) } else { @move_gap(index) }
  @cells[index] = item
  @gap_start += 1
  @gap_size -= 1
  shifted
}

// Returns how many items it shifted.
pub fn GapList.remove(edit self, index: Size) -> Size {
  require index < @size()

  claim identical(@all(), (old self).all()[..index] + (old self).all()[index + 1..])

  if index == @size() - 1 {
    _ = @pop()
    return 0
  }

  shifted = @move_gap(index)
  @gap_size += 1
  shifted
}

// The gap gets a cell for every 8 items that this shifts, so each insertion's share is at most 8. A
// wider one would take longer to open.
fn GapList.open_gap(edit self, index: Size, filler: Item) -> Size {
  proved require index < @size() and @gap_size == 0

  claim identical(@all(), (old self).all()) and @gap_start == index and @gap_size >= 1

  shifted = @cells.size - index
  room = 1 + shifted / 8
  @cells.grow_by(room, filler)
  @cells.copy_items(index, index + room, shifted)
  (@gap_start, @gap_size) = (index, room)
  shifted
}

fn GapList.move_gap(edit self, index: Size) -> Size {
  proved require index < @size()

  claim identical(@all(), (old self).all()) and @gap_start == index and @gap_size == old @gap_size

  shifted = if @gap_size == 0 { 0 } else { (index - @gap_start).abs() }
  if index < @gap_start {
    @cells.copy_items(index, index + @gap_size, shifted)
  } else {
    @cells.copy_items(@gap_end(), @gap_start, shifted)
  }

  @gap_start = index
  shifted
}

fn GapList.gap_end(self) -> Int { @gap_start + @gap_size }

fn GapList.cell_of(self, index: Size) -> Int {
  if index < @gap_start { index } else { index + @gap_size }
}
