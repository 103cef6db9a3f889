// What stays true while a report is being made.

part of audit

spec fn link_is_as_at(
  at_swap: Snapshot,
  volume: Inodes,
  live: Tables,
  retired: Tables,
  inode: Size,
) -> Bool {
  retired.link_count(inode) == at_swap.tables.link_count(inode)
    and live.link_count(inode) == at_swap.names(inode)
    and volume.has_same_node(at_swap.volume, inode)
    and (not volume.is_vacant(inode) or retired.link_count(inode) == live.link_count(inode))
}

spec fn block_is_as_at(at_swap: Snapshot, live: Tables, retired: Tables, block: Size) -> Bool {
  retired.free_map.marks(block) == at_swap.tables.free_map.marks(block)
    and live.free_map.marks(block) == (at_swap.owners(block) > 0)
    and (live.free_map.extra(block) > 0) == (at_swap.owners(block) > 1)
}

// No record has changed since the swap if it's still waiting to be compared.
pub spec fn Audit.is_in_time(self, volume: Inodes, live: Tables, retired: Tables) -> Bool {
  @links_are_in_time(volume, live, retired) and @words_are_in_time(live, retired)
}

pub spec fn Audit.links_are_in_time(self, volume: Inodes, live: Tables, retired: Tables) -> Bool {
  every inode: Size {
    if @links.is_waiting(inode) { link_is_as_at(@at_swap, volume, live, retired, inode) }
  }
}

pub spec fn Audit.words_are_in_time(self, live: Tables, retired: Tables) -> Bool {
  every block: Size {
    if @words.is_waiting(block / word_bits) { block_is_as_at(@at_swap, live, retired, block) }
  }
}

// An inode has already been allocated when the hook hears of it.
pub spec fn Audit.is_in_time_for(
  self,
  change: Change,
  volume: Inodes,
  live: Tables,
  retired: Tables,
) -> Bool {
  @words_are_in_time(live, retired) and every inode: Size {
    not @links.is_waiting(inode)
      or if change == :allocated(inode) {
        not @at_swap.has(:link_count(inode)) and not @at_swap.has(:orphan(inode))
      } else {
        link_is_as_at(@at_swap, volume, live, retired, inode)
      }
  }
}

// The change is to a record that's waiting to be compared.
pub spec fn Audit.awaits(self, change: Change) -> Bool {
  match change {
    :added(_, :name(inode)) | :removed(_, :name(inode)) | :allocated(inode) | :freed(inode) =>
      @links.is_waiting(inode)
    :added(_, :run(run)) | :removed(_, :run(run)) => @words.is_waiting(run.word())
    :added(_, :dead_name) | :removed(_, :dead_name) => false
  }
}

// Every retired record is empty, except those that are waiting to be compared.
pub spec fn Audit.has_cleared(self, retired: Tables) -> Bool {
  map = retired.free_map
  map.free_count == map.block_count
    and (every inode: Size { @links.is_waiting(inode) or retired.link_count(inode) == 0 })
    and (every word, bits in map.used { @words.is_waiting(word) or bits == 0 })
    and (every block: Size {
      @words.is_waiting(block / word_bits) or map.extra(block) == 0
    })
}

pub spec fn only_clears(before: Tables, after: Tables) -> Bool {
  after.free_map.block_count == before.free_map.block_count and every inode: Size {
    if before.link_count(inode) == 0 { after.link_count(inode) == 0 }
  }
}

pub proof fn ends_empty(audit: Audit, retired: Tables) {
  claim if audit.has_cleared(retired) and not audit.is_running() { retired.are_empty() }
}

// A fault has been found and not yet handed over, or its record is waiting to be compared.
pub spec fn Audit.owes(self, fault: Fault) -> Bool {
  @at_swap.has(fault)
    and (fault.is_in(@found) or match fault {
      :link_count(inode) | :orphan(inode) => @links.is_waiting(inode)
      :marked_free(block) | :leaked(block) | :shared(block) => @words.is_waiting(block / word_bits)
      :free_blocks | :dead_names => false
    })
}

pub spec fn Audit.forgets_nothing(self, before: Audit) -> Bool {
  every fault: Fault {
    if before.owes(fault) { @owes(fault) }
  }
}

proof fn clearing_leaves_fewer(bits: u64, cleared: u64) {
  require (cleared & ~bits) == 0

  claim (bits & ~cleared).count_ones() == bits.count_ones() - cleared.count_ones()
}
