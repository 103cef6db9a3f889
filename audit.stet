// The second half of a check, which says how the retired tables differ from the corrected ones.
//
// Each record is compared once, in its turn. The corrected tables are already live, and go on
// changing, so the hook saves a record that's about to change before its turn. Comparing a retired
// record also clears it, ready to be the next check's shadow.

part proofs/audit

import ./counting { everywhere }
import ./findings { Finding, Mismatch }
import ./free_map { FreeMap, Run, word_bits }
import ./inodes { Inodes, Node }
import ./tables { Change, Tables }
import ./truth { Fault, Snapshot }

// What the corrected tables say of an inode.
type Links = vacant | counted(Node, Int)

fn Links.new(volume: Inodes, live: Tables, inode: Size) -> Links {
  if volume.all[inode] is :vacant { return :vacant }
  :counted(volume.node_at(inode), live.links[inode])
}

// What the corrected tables say of a word of the free map.
data Word { used: u64, shared: u64 }

fn Word.new(live: Tables, word: Size) -> Word {
  Word { used: live.free_map.used[word], shared: live.free_map.shared_in(word) }
}

// The records below `left` are waiting for their turns, which go from last to first.
type Turns<Record: Plain> { left: Size = 0, saved: List<Box<Record>?> }
  claim every index in @left..@saved.size { @saved[index] is none }

fn Turns.new(size: Size) -> Turns<Record> { Turns { saved: List.filled(size, none) } }

fn Turns.needs_saving(self, index: Size) -> Bool { index < @left and @saved[index] is none }

// Returns whose turn it is, and its record if that was saved.
fn Turns.next(edit self) -> (Size, Record?) {
  @left -= 1
  (@left, @saved[@left].take()?.value)
}

pub type Audit {
  links: Turns<Links>,
  words: Turns<Word>,

  // The volume just before the latest swap. It means nothing before the first.
  pub readonly at_swap: ProofOnly<Snapshot>,
}

pub fn Audit.new(volume: Inodes, empty: Tables) -> Audit {
  Audit {
    links: Turns.new(empty.links.size),
    words: Turns.new(empty.free_map.used.size),
    at_swap: proof_only(Snapshot { volume, tables: empty }),
  }
}

pub fn Audit.is_running(self) -> Bool { @links.left > 0 or @words.left > 0 }

pub spec fn Audit.reads_left(self) -> Int { @words.left + @links.left }

// Call this as the tables are swapped. It returns the findings that aren't of an inode or a block.
pub fn Audit.start(
  edit self,
  volume: Inodes,
  live: Tables,
  edit retired: Tables,
  dead_names: Int,
) -> List<Finding> {
  proved require not @is_running()
  proved require live.match_records(volume, everywhere())
    and dead_names == counting.count(volume, everywhere(), :dead_names)
  proved require live.skip_vacant(volume) and retired.skip_vacant(volume)
  proved require retired.free_map.block_count == live.free_map.block_count

  claim identical(@at_swap, Snapshot { volume, tables: old retired })
  claim @is_running() and @is_in_time(volume, live) and @has_retired(retired)
  claim result.size <= 2 and @at_swap.bears_out_all(result)
  claim every fault: Fault { @mentions(fault, result) == Int(@at_swap.has(fault)) }
  claim @reads_left() == live.free_map.used.size + volume.all.size

  @at_swap = proof_only(Snapshot { volume, tables: retired })
  proof truth.total_is_right(@at_swap, live)
  @links.left = volume.all.size
  @words.left = live.free_map.used.size
  total = Mismatch { recorded: retired.free_map.free_count, actual: live.free_map.free_count }
  retired.free_map.free_count = retired.free_map.block_count

  var found = List<Finding>()
  if total.recorded != total.actual { found.push(:free_blocks(total)) }
  if dead_names > 0 { found.push(:dead_names(dead_names)) }
  found
}

// Compares at most `budget` records, and returns how many, with what it found.
pub fn Audit.advance(
  edit self,
  volume: Inodes,
  live: Tables,
  edit retired: Tables,
  budget: Size,
) -> (Size, List<Finding>) {
  proved require @is_in_time(volume, live) and @has_retired(retired)

  claim @is_in_time(volume, live) and @has_retired(retired)
  claim result.0 == min(budget, (old self).reads_left())
  claim Audit.compare_word.calls.size + Audit.compare_link.calls.size <= result.0
  claim FreeMap.take_word.calls.size <= result.0
  claim @reads_left() == (old self).reads_left() - result.0
  claim result.1.size <= 3 * word_bits * result.0 and @at_swap.bears_out_all(result.1)
  claim every fault: Fault { @mentions(fault, result.1) == Int((old self).owes(fault)) }

  var reads = 0, found = List<Finding>()
  while reads < budget and @is_running() {
    // Each fault that was owed has been reported once, or else is still owed.
    invariant every fault: Fault { @mentions(fault, found) == Int((old self).owes(fault)) }

    if @words.left > 0 {
      @compare_word(live, edit retired, edit found)
    } else {
      @compare_link(volume, live, edit retired, edit found)
    }

    reads += 1
  }

  (reads, found)
}

// The hook, which has to hear of a change before the live tables do.
pub fn Audit.before(edit self, volume: Inodes, live: Tables, change: Change) {
  proved require @is_in_time_for(change, volume, live)

  claim @is_in_time(volume, live) and not @awaits(change) and @is_as_far_as(old self)

  match change {
    :added(_, record) | :removed(_, record) => match record {
      :name(inode) => @before_link(volume, live, inode)
      :dead_name => {}
      :run(run) => @before_word(live, run.word())
    }
    :freed(inode) => @before_link(volume, live, inode)

    // The inode has already been filled, so reading it now would take it for an orphan.
    :allocated(inode) => if @links.needs_saving(inode) {
      @links.saved[inode] = Box.of(Links.vacant)
    }
  }
}

pub fn Audit.before_link(edit self, volume: Inodes, live: Tables, inode: Size) {
  proved require @is_in_time(volume, live)

  claim @is_in_time(volume, live) and not @links.is_unsaved(inode) and @is_as_far_as(old self)

  if @links.needs_saving(inode) { @links.saved[inode] = Box.of(Links(volume, live, inode)) }
}

pub fn Audit.before_word(edit self, live: Tables, word: Size) {
  proved require @words_are_in_time(live)

  claim @words_are_in_time(live) and not @words.is_unsaved(word) and @is_as_far_as(old self)

  if @words.needs_saving(word) { @words.saved[word] = Box.of(Word(live, word)) }
}

fn Audit.compare_link(
  edit self,
  volume: Inodes,
  live: Tables,
  edit retired: Tables,
  edit found: List<Finding>,
) {
  proved require @links.left > 0 and @links_are_in_time(volume, live) and @has_retired(retired)
  proved require @at_swap.bears_out_all(found)

  claim @links.left == old @links.left - 1
  claim @links_are_in_time(volume, live) and @has_retired(retired)
  claim found.size <= old found.size + 2 and @at_swap.bears_out_all(found)
  claim every fault: Fault {
    @mentions(fault, found) == (old self).mentions(fault, old found)
  }

  (inode, saved) = @links.next()
  recorded = replace(edit retired.links[inode], 0)
  links = saved else Links(volume, live, inode)
  prove links.are_as_at(@at_swap, inode)
  :counted(node, actual) = links else return
  if recorded != actual { found.push(:link_count(node, Mismatch { recorded, actual })) }
  if actual == 0 { found.push(:orphan(node)) }
}

fn Audit.compare_word(edit self, live: Tables, edit retired: Tables, edit found: List<Finding>) {
  proved require @words.left > 0 and @words_are_in_time(live) and @has_retired(retired)
  proved require @at_swap.bears_out_all(found)

  claim @words.left == old @words.left - 1
  claim @words_are_in_time(live) and @has_retired(retired)
  claim found.size <= old found.size + 3 * word_bits and @at_swap.bears_out_all(found)
  claim every fault: Fault {
    @mentions(fault, found) == (old self).mentions(fault, old found)
  }

  (word, saved) = @words.next()
  recorded = retired.free_map.take_word(word)
  actual = saved else Word(live, word)
  prove every block: Size {
    if block / word_bits == word {
      actual.is_as_at(@at_swap, block)
        and has_bit(recorded, block % word_bits) == @at_swap.tables.free_map.marks(block)
    }
  }

  @report_runs(word, actual.used & ~recorded, :marked_free, edit found)
  @report_runs(word, recorded & ~actual.used, :leaked, edit found)
  @report_runs(word, actual.shared, :shared, edit found)
}

type BlockProblem = marked_free | leaked | shared

fn BlockProblem.found_in(self, run: Run) -> Finding {
  match self {
    :marked_free => :marked_free(run)
    :leaked => :leaked(run)
    :shared => :shared(run)
  }
}

fn Audit.report_runs(
  self,
  word: Size,
  bits: u64,
  problem: BlockProblem,
  edit found: List<Finding>,
) {
  proved require @at_swap.bears_out_all(found)
  proved require every run: Run {
    if run.word() == word and (run.mask() & ~bits) == 0 {
      @at_swap.bears_out(problem.found_in(run))
    }
  }

  claim terminates
  claim found.size <= old found.size + word_bits and @at_swap.bears_out_all(found)
  claim every fault: Fault {
    fault.times_in(found) == fault.times_in(old found) + Int(problem.includes(fault, word, bits))
  }

  var left = bits
  while left != 0 {
    decreases left.count_ones()
    invariant (left & ~bits) == 0 and @at_swap.bears_out_all(found)
    invariant found.size + left.count_ones() <= old found.size + word_bits
    invariant every fault: Fault {
      fault.times_in(found) + Int(problem.includes(fault, word, left))
        == fault.times_in(old found) + Int(problem.includes(fault, word, bits))
    }

    run = free_map.lowest_run(word, left)
    found.push(problem.found_in(run))
    left &= ~run.mask()
  }
}
