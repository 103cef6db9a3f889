// What stays true while a report is being made.

part of audit

spec fn Turns.saved_at(self, index: Int) -> Record? {
  if 0 <= index < @saved.size and @saved[index] is some(record) { record.value } else { none }
}

// The record is waiting for its turn, which will read it from the live tables.
spec fn Turns.is_unsaved(self, index: Int) -> Bool { index < @left and @saved_at(index) is none }

spec fn Links.are_as_at(self, at_swap: Snapshot, inode: Size) -> Bool {
  match self {
    :vacant => at_swap.volume.is_vacant(inode) and not at_swap.has(:link_count(inode))
    :counted(node, names) =>
      node.index == inode and at_swap.has_node(node) and names == at_swap.names(inode)
  }
}

spec fn Word.is_as_at(self, at_swap: Snapshot, block: Size) -> Bool {
  has_bit(@used, block % word_bits) == (at_swap.owners(block) > 0)
    and has_bit(@shared, block % word_bits) == (at_swap.owners(block) > 1)
}

spec fn Audit.link_is_in_time(self, volume: Inodes, live: Tables, inode: Size) -> Bool {
  if @links.saved_at(inode) is some(links) { return links.are_as_at(@at_swap, inode) }
  live.link_count(inode) == @at_swap.names(inode)
    and volume.has_same_node(@at_swap.volume, inode)
    and not (volume.is_vacant(inode) and @at_swap.has(:link_count(inode)))
}

spec fn Audit.block_is_in_time(self, live: Tables, block: Size) -> Bool {
  if @words.saved_at(block / word_bits) is some(word) { return word.is_as_at(@at_swap, block) }
  live.free_map.marks(block) == (@at_swap.owners(block) > 0)
    and (live.free_map.extra(block) > 0) == (@at_swap.owners(block) > 1)
}

// Each record that's waiting to be compared was saved as it was at the swap, or hasn't changed
// since.
pub spec fn Audit.is_in_time(self, volume: Inodes, live: Tables) -> Bool {
  @links_are_in_time(volume, live) and @words_are_in_time(live)
}

spec fn Audit.links_are_in_time(self, volume: Inodes, live: Tables) -> Bool {
  every inode: Size {
    if inode < @links.left { @link_is_in_time(volume, live, inode) }
  }
}

pub spec fn Audit.words_are_in_time(self, live: Tables) -> Bool {
  every block: Size {
    if block / word_bits < @words.left { @block_is_in_time(live, block) }
  }
}

// An inode has already been allocated when the hook hears of it.
pub spec fn Audit.is_in_time_for(self, change: Change, volume: Inodes, live: Tables) -> Bool {
  @words_are_in_time(live) and every inode: Size {
    inode >= @links.left
      or if change == :allocated(inode) and @links.is_unsaved(inode) {
        Links.vacant.are_as_at(@at_swap, inode)
      } else {
        @link_is_in_time(volume, live, inode)
      }
  }
}

// The change is to a record that has to be saved first.
pub spec fn Audit.awaits(self, change: Change) -> Bool {
  match change {
    :added(_, :name(inode)) | :removed(_, :name(inode)) | :allocated(inode) | :freed(inode) =>
      @links.is_unsaved(inode)
    :added(_, :run(run)) | :removed(_, :run(run)) => @words.is_unsaved(run.word())
    :added(_, :dead_name) | :removed(_, :dead_name) => false
  }
}

// A retired record is as it was at the swap until its turn, and empty after it.
pub spec fn Audit.has_retired(self, retired: Tables) -> Bool {
  (map, was) = (retired.free_map, @at_swap.tables)
  map.free_count == map.block_count
    and (every inode: Size {
      retired.link_count(inode) == if inode < @links.left { was.link_count(inode) } else { 0 }
    })
    and (every word, bits in map.used { word < @words.left or bits == 0 })
    and (every block: Size {
      if block / word_bits < @words.left {
        map.marks(block) == was.free_map.marks(block)
      } else {
        map.extra(block) == 0
      }
    })
}

// A fault's record is waiting to be compared.
pub spec fn Audit.owes(self, fault: Fault) -> Bool {
  @at_swap.has(fault) and match fault {
    :link_count(inode) | :orphan(inode) => inode < @links.left
    :marked_free(block) | :leaked(block) | :shared(block) => block / word_bits < @words.left
    :free_blocks | :dead_names => false
  }
}

// How often a fault is mentioned, by these findings and by those that are still to come.
pub spec fn Audit.mentions(self, fault: Fault, found: [Finding]) -> Int {
  fault.times_in(found) + Int(@owes(fault))
}

// It's the same report, with the same records left to compare, and so the same faults owed.
pub spec fn Audit.is_as_far_as(self, before: Audit) -> Bool {
  identical(@at_swap, before.at_swap)
    and @links.left == before.links.left
    and @words.left == before.words.left
}

// The fault is this problem, in one of these bits of a word.
spec fn BlockProblem.includes(self, fault: Fault, word: Size, bits: u64) -> Bool {
  match (self, fault) {
    (:marked_free, :marked_free(block)) | (:leaked, :leaked(block)) | (:shared, :shared(block)) =>
      block / word_bits == word and has_bit(bits, block % word_bits)
    else => false
  }
}
