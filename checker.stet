// Takes a check through its phases, and keeps the spare set of tables that it works in.

import ./free_map { BlockCount }
import ./inodes { Inodes }
import ./scan { Scan }
import ./tables { Change, Tables }

// The most reads that a step may make.
pub type Budget = Size where it >= 1

pub data Progress { reads: Size }

pub type Checker {
  // These are allocated with the volume, so that starting a check holds nobody up.
  pub readonly spare: Tables,
  pub readonly scan: Scan? = none,
}

pub fn Checker.new(inode_count: Size, block_count: BlockCount) -> Checker {
  Checker { spare: Tables.new(inode_count, block_count) }
}

pub fn Checker.is_running(self) -> Bool { @scan is not none }

pub fn Checker.start(edit self, volume: Inodes) {
  require not @is_running()

  @scan = Scan.start(volume, edit @spare)
}

pub fn Checker.step(edit self, volume: Inodes, budget: Budget) -> Progress {
  var reads = 0
  if edit @scan is some(running) { reads = running.advance(volume, edit @spare, budget) }
  Progress { reads }
}

pub fn Checker.hook(edit self, change: Change) {
  if edit @scan is some(running) { running.pass_on(edit @spare, change) }
}
