// Where each of a file's blocks comes in it, for claims about its bytes.

part of inodes

// Anything but a file counts as an empty one.
pub spec fn Inodes.file_at(self, inode: Size) -> File {
  if inode < @all.size and @all[inode] is :file(file) { file } else { File {} }
}

pub spec fn Inodes.has_same_files(self, before: Inodes) -> Bool {
  every inode: Size { @file_at(inode) == before.file_at(inode) }
}

pub spec fn Inodes.has_same_files_but(self, before: Inodes, changed: Size) -> Bool {
  every inode: Size { inode == changed or @file_at(inode) == before.file_at(inode) }
}

// How many blocks the runs before a slot have.
pub spec fn blocks_before(runs: [Run], slot: Int) -> Int {
  claim result >= 0

  if 0 < slot <= runs.size { blocks_before(runs, slot - 1) + runs[slot - 1].count } else { 0 }
}

pub spec fn File.block_count(self) -> Int { blocks_before(@runs, @runs.size) }

// How many of a file's blocks come before an owner's, if the file has that owner.
pub spec fn File.position(self, slot: Int, block: Int) -> Int? {
  if 0 <= slot < @runs.size and @runs[slot].has(block) {
    blocks_before(@runs, slot) + block - @runs[slot].first
  } else {
    none
  }
}

pub spec fn Inodes.position(self, owner: Owner) -> Int? {
  @file_at(owner.place.inode).position(owner.place.slot, owner.block)
}

// It has the blocks of a shorter file, and then those of a run, which are in the given slot.
pub spec fn File.extends(self, shorter: File, last: Int, run: Run) -> Bool {
  @size == shorter.size
    and @block_count() == shorter.block_count() + run.count
    and every slot: Size {
      every block: Size {
        if slot == last and run.has(block) {
          shorter.position(slot, block) is none
            and @position(slot, block) == shorter.block_count() + block - run.first
        } else {
          @position(slot, block) == shorter.position(slot, block)
        }
      }
    }
}

// Its first blocks are those of a shorter file, with the same owners.
pub spec fn File.starts_with(self, shorter: File) -> Bool {
  @size == shorter.size and every slot: Size {
    every block: Size {
      shorter.position(slot, block)
        == if @position(slot, block) is some(position) and position < shorter.block_count() {
          @position(slot, block)
        } else {
          none
        }
    }
  }
}

pub proof fn runs_are_in_order(runs: [Run], a: Int, b: Int) {
  about blocks_before(runs, a), blocks_before(runs, b)

  claim if 0 <= a < b <= runs.size {
    blocks_before(runs, a) + runs[a].count <= blocks_before(runs, b)
  }

  if 0 <= a < b <= runs.size { runs_are_in_order(runs, a, b - 1) }
}

// The slot, among those before `end`, whose run has the block at a position.
pub spec fn slot_of(runs: [Run], position: Int, end: Int) -> Int {
  claim if 0 <= position < blocks_before(runs, end) {
    0 <= result < end and 0 <= position - blocks_before(runs, result) < runs[result].count
  }

  if end > 0 and position < blocks_before(runs, end - 1) {
    slot_of(runs, position, end - 1)
  } else {
    end - 1
  }
}
