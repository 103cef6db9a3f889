// What stays the same in the files, for claims about their bytes.

part of inodes

// Anything but a file counts as an empty one.
pub spec fn Inodes.file_at(self, inode: Size) -> File {
  if inode < @all.size and @all[inode] is :file(file) { file } else { extents.empty_file }
}

pub spec fn Inodes.has_same_files(self, before: Inodes) -> Bool {
  every inode: Size { @file_at(inode) == before.file_at(inode) }
}

pub spec fn Inodes.has_same_files_but(self, before: Inodes, changed: Size) -> Bool {
  every inode: Size { inode == changed or @file_at(inode) == before.file_at(inode) }
}

pub spec fn Inodes.block_of(self, owner: Owner) -> Size? {
  @file_at(owner.inode).block_at(owner.position)
}

// No two owners have the same block.
pub spec fn Inodes.has_sole_owners(self) -> Bool {
  every a: Owner {
    every b: Owner {
      a == b or @block_of(a) is none or @block_of(a) != @block_of(b)
    }
  }
}
