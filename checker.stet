// Takes a check through its phases: it scans, swaps the corrected tables in, and then reports.

import ./audit { Audit }
import ./counting { everywhere }
import ./findings { Finding }
import ./free_map { BlockCount }
import ./inodes { Inodes }
import ./scan { Scan }
import ./tables { Change, Tables }

// The most reads that a step may make. A read is of one inode, one directory entry, one run of
// blocks, one link count, one word of the free map, or the free total. In a salvage's last phase,
// examining, moving or restoring one block is a read too.
pub type Budget = Size where it >= 1

pub type Phase = idle | scanning | reporting | salvaging

// Each finding is handed over once, by the step that compares its record.
pub data Progress { reads: Size, findings: List<Finding> }

pub type Checker {
  // These are the shadow tables until the swap, the retired ones after it, and empty between
  // checks but for a canceled scan's leftovers. They're allocated with the volume, so that starting
  // a check holds nobody up.
  pub readonly spare: Tables,
  pub readonly is_scanning: Bool = false,
  pub readonly scan: Scan,
  pub readonly audit: Audit,
}
  // A check leaves the spare tables empty for the next one, but for leftovers if it's canceled.
  claim if @is_scanning {
    not @audit.is_running() and @spare.free_map.is_consistent()
  } else if @scan.leftovers.may_exist {
    @scan.is_complete() and not @audit.is_running() and @scan.leftovers.leave_empty(@spare)
  } else {
    @scan.is_complete() and @audit.has_retired(@spare)
  }

// Both sets of tables are for this volume, which lets a report clear all that it retires.
pub spec fn Checker.fits(self, volume: Inodes, live: Tables) -> Bool {
  live.free_map.block_count == @spare.free_map.block_count and live.skip_vacant(volume)
}

pub spec fn Checker.will_sweep_all(self, volume: Inodes) -> Bool {
  @scan.leftovers.will_be_swept(@spare, volume)
}

// It has no need to hear of changes.
pub spec fn Checker.is_at_rest(self) -> Bool { @phase() is :idle and not @scan.leftovers.may_exist }

pub fn Checker.new(volume: Inodes, inode_count: Size, block_count: BlockCount) -> Checker {
  spare = Tables.new(inode_count, block_count)
  Checker { scan: Scan.new(spare), audit: Audit.new(volume, spare), spare }
}

pub fn Checker.phase(self) -> Phase {
  if @is_scanning { :scanning } else if @audit.is_running() { :reporting } else { :idle }
}

pub fn Checker.start(edit self, volume: Inodes) {
  require @phase() is :idle

  claim @is_scanning and @scan.is_exact(volume, @spare)

  @scan.start(volume, edit @spare)
  @is_scanning = true
}

// Ends a scan. A report has to go on, since its corrections are already in.
pub fn Checker.cancel(edit self) {
  if not @is_scanning { return }
  @scan.cancel()
  @is_scanning = false
}

pub fn Checker.step(edit self, volume: Inodes, edit live: Tables, budget: Budget) -> Progress {
  proved require @fits(volume, live) and @audit.is_in_time(volume, live)
  proved require if @is_scanning { @scan.is_exact(volume, @spare) }
  proved require @will_sweep_all(volume)

  if @phase() is :idle {
    Progress { reads: 0, findings: [] }
  } else if not @is_scanning {
    (reads, found) = @audit.advance(volume, live, edit @spare, budget)
    Progress { reads, findings: found }
  } else if not @scan.is_complete() {
    Progress { reads: @scan.advance(volume, edit @spare, budget), findings: [] }
  } else {
    // Any name or run could bear on any record, so nothing goes in until all are covered.
    proof scan.ends_right(@scan, volume, @spare)
    swap(edit live, edit @spare)
    found = @audit.start(volume, live, edit @spare, @scan.dead_names)
    @scan.finish()
    @is_scanning = false
    Progress { reads: 1, findings: found }
  }
}

// Applies a change in the primary records to the live tables, once a running check has heard of it.
pub fn Checker.apply(edit self, volume: Inodes, edit live: Tables, change: Change) {
  proved require @audit.is_in_time_for(change, volume, live)

  claim @audit.is_in_time(volume, live) and not @audit.awaits(change)
  claim @audit.is_as_far_as(old @audit)
  claim live.follow(old live, change, everywhere()) and @phase() == (old self).phase()
  claim @is_scanning == old @is_scanning and @scan.position == old @scan.position
  claim identical(@scan.first_new_slots, old @scan.first_new_slots)
  claim if @is_scanning { @scan.follows(@spare, old @scan, old @spare, change) }
  claim @scan.leftovers.are_among(@spare, old @scan.leftovers, old @spare)
  claim not @scan.leftovers.are_hit_by(change)
  claim @spare.free_map.block_count == old @spare.free_map.block_count
  claim if (old self).is_at_rest() { identical(self, old self) }

  if @is_scanning {
    if @scan.leftovers.may_exist { @scan.sweep_for(edit @spare, change) }
    @scan.pass_on(edit @spare, change)
  } else if @audit.is_running() {
    @audit.before(volume, live, change)
  } else if @scan.leftovers.may_exist {
    @scan.sweep_for(edit @spare, change)
  }

  live.apply(change)
}

// Call this before an inode gains a slot.
pub fn Checker.before_growth(edit self, volume: Inodes, inode: Size) {
  @scan.before_growth(volume, inode)
}

// The next two keep a fault that comes after the swap out of this check's report, which would
// otherwise give the damaged record as the actual one.
pub fn Checker.before_link_fault(edit self, volume: Inodes, live: Tables, inode: Size) {
  proved require @audit.is_in_time(volume, live)

  @audit.before_link(volume, live, inode)
}

pub fn Checker.before_block_fault(edit self, live: Tables, block: Size) {
  proved require @audit.words_are_in_time(live)

  @audit.before_word(live, block / free_map.word_bits)
}
