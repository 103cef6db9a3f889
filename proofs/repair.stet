// What the volume's calls leave alone, as their proofs need it said.

part of repair

spec fn Volume.keeps_check_on_course(self, before: Volume) -> Bool {
  (now, was) = (@checker, before.checker)
  @phase() == before.phase()
    and now.scan.position == was.scan.position
    and now.scan.has_no_more_below(@inodes, was.scan, before.inodes, now.scan.position.inode)
    and @reads_after_scan() == before.reads_after_scan()
    and now.audit.is_as_far_as(was.audit)
    and @word_count() == before.word_count()
    and @salvage.is_on_course(@inodes, before.salvage, before.inodes)
}

pub proof fn calls_add_no_reads(before: Volume, after: Volume) {
  require after.keeps_check_on_course(before)

  claim after.reads_left() <= before.reads_left()

  now = after.checker.scan

  // No inode ahead of the scan has more to be read, so their sum hasn't grown.
  scan.takes_no_longer(now, after.inodes, before.checker.scan, before.inodes, now.position.inode)
}

spec fn Volume.count(self, subject: Subject) -> Int {
  counting.count(@inodes, everywhere(), subject)
}

spec fn Volume.has_only_lost_blocks(self, before: Volume) -> Bool {
  @inodes.has_same_nodes(before.inodes)
    and @inodes.has_same_names(before.inodes)
    and every subject: Subject {
      if subject is :block(_) {
        @count(subject) <= before.count(subject)
      } else {
        @count(subject) == before.count(subject)
      }
    }
}

// Every other file has the blocks that it had, and what was written to them is still known.
spec fn Volume.keeps_files_but(self, before: Volume, inode: Size) -> Bool {
  @inodes.has_same_files_but(before.inodes, inode)
    and @blocks.remember_all_but(before.blocks, before.inodes, inode)
}

proof fn others_are_remembered(before: Volume, after: Volume, file: Node) {
  require before.exists(file) and after.keeps_files_but(before, file.index)
  require after.inodes.has_same_nodes(before.inodes)

  claim every other: Node { other == file or after.remembers(before, other) }
}

spec fn Volume.keeps_files(self, before: Volume) -> Bool {
  @inodes.has_same_files(before.inodes) and identical(@blocks, before.blocks)
}

spec fn Volume.file_at(self, node: Node) -> File { @inodes.file_at(node.index) }

// What was written to the blocks that a file has now is still known.
spec fn Volume.keeps_own_writes(self, before: Volume, file: Node) -> Bool {
  every owner: Owner {
    if owner.inode == file.index and @inodes.block_of(owner) is some(block) {
      identical(@blocks.written(owner, block), before.blocks.written(owner, block))
    }
  }
}

// What any number of a salvage's jobs leave alone.
spec fn Volume.is_salvaged_from(self, before: Volume) -> Bool {
  @loses_nothing(before)
    and identical(@checker, before.checker)
    and @salvage.is_due == before.salvage.is_due
    and (not before.has_right_tables() or (@has_right_tables() and @keeps_readable(before)))
    and (not before.is_healthy() or @is_healthy())
}

proof fn salvages_add_up(first: Volume, second: Volume, third: Volume) {
  require second.is_salvaged_from(first) and third.is_salvaged_from(second)

  claim third.is_salvaged_from(first)
}

// An owner's bytes have been put in a block, which is its own now, and no other owner has changed.
proof fn owner_keeps_its_bytes(before: Volume, after: Volume, owner: Owner, from: Size, to: Size) {
  require after.inodes.has_same_nodes(before.inodes)
  require every inode: Size {
    (was, now) = (before.inodes.file_at(inode), after.inodes.file_at(inode))
    now.size == was.size and now.block_count() == was.block_count()
  }

  require before.inodes.block_of(owner) == from and after.inodes.block_of(owner) == to
  require every other: Owner {
    other == owner or after.inodes.block_of(other) == before.inodes.block_of(other)
  }

  require after.blocks.has_put_back(before.blocks, after.inodes, owner, from, to)

  claim every file: Node { after.remembers(before, file) }
  claim if every other: Owner { other == owner or before.inodes.block_of(other) != to } {
    after.keeps_readable(before)
  }
}
