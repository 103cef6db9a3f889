// The second half of a check, which says how the retired tables differ from the corrected ones.
//
// The corrected tables are already live, and go on changing. So just before a record that hasn't
// been compared changes, it's compared out of turn. Every record is thus compared once, as it stood
// at the swap. Comparing a retired record also clears it, ready to be the next check's shadow.

part proofs/audit

import ./counting { everywhere }
import ./findings { Finding, Mismatch }
import ./free_map { FreeMap, Run, word_bits }
import ./inodes { Inodes }
import ./tables { Change, Tables }
import ./truth { Fault, Snapshot }

// Tracks which of a table's records have yet to be compared. Their turns go from last to first.
type Turns { left: Size = 0, went_early: List<Bool> }
  claim every index in @left..@went_early.size { not @went_early[index] }

spec fn Turns.is_waiting(self, index: Int) -> Bool {
  index < @left and @went_early.get(index) != true
}

fn Turns.new(size: Size) -> Turns { Turns { went_early: List.filled(size, false) } }

// Returns the record whose turn it is, or none if that one has gone early.
fn Turns.next(edit self) -> Size? {
  @left -= 1
  if replace(edit @went_early[@left], false) { none } else { @left }
}

// Returns whether a record was still waiting for its turn.
fn Turns.go_early(edit self, index: Size) -> Bool {
  index < @left and not replace(edit @went_early[index], true)
}

pub type Audit {
  links: Turns,
  words: Turns,
  pub readonly found: List<Finding> = [],

  // The volume just before the latest swap. It means nothing before the first.
  pub readonly at_swap: ProofOnly<Snapshot>,
}
  claim every finding in @found { @at_swap.bears_out(finding) }

pub fn Audit.new(volume: Inodes, empty: Tables) -> Audit {
  Audit {
    links: Turns.new(empty.links.size),
    words: Turns.new(empty.free_map.used.size),
    at_swap: proof_only(Snapshot { volume, tables: empty }),
  }
}

pub fn Audit.is_running(self) -> Bool { @links.left > 0 or @words.left > 0 }

pub spec fn Audit.reads_left(self) -> Int { @words.left + @links.left }

// Call this as the tables are swapped.
pub fn Audit.start(edit self, volume: Inodes, live: Tables, edit retired: Tables, dead_names: Int) {
  proved require not @is_running() and @found.is_empty()
  proved require live.match_records(volume, everywhere())
    and dead_names == counting.count(volume, everywhere(), :dead_names)
  proved require live.skip_vacant(volume) and retired.skip_vacant(volume)
  proved require retired.free_map.block_count == live.free_map.block_count

  claim identical(@at_swap, Snapshot { volume, tables: old retired })
  claim @is_running() and @is_in_time(volume, live, retired)
  claim every fault: Fault { @owes(fault) == @at_swap.has(fault) }
  claim @reads_left() == live.free_map.used.size + volume.all.size
  claim @has_cleared(retired)
  claim only_clears(old retired, retired)

  @at_swap = proof_only(Snapshot { volume, tables: retired })
  proof truth.total_is_right(@at_swap, live)
  @links.left = volume.all.size
  @words.left = live.free_map.used.size
  total = Mismatch { recorded: retired.free_map.free_count, actual: live.free_map.free_count }
  retired.free_map.free_count = retired.free_map.block_count
  if total.recorded != total.actual { @found.push(:free_blocks(total)) }
  if dead_names > 0 { @found.push(:dead_names(dead_names)) }
}

// Compares at most `budget` records, and returns how many.
pub fn Audit.advance(
  edit self,
  volume: Inodes,
  live: Tables,
  edit retired: Tables,
  budget: Size,
) -> Size {
  proved require @is_in_time(volume, live, retired)

  claim @is_in_time(volume, live, retired)
  claim (old self).is_running() or @found == old @found
  claim result == min(budget, (old self).reads_left())
  claim Audit.compare_word.calls.size + Audit.compare_link.calls.size <= result
  claim FreeMap.take_word.calls.size <= result
  claim @reads_left() == (old self).reads_left() - result
  claim @forgets_nothing(old self)
  claim if (old self).has_cleared(old retired) { @has_cleared(retired) }
  claim only_clears(old retired, retired)

  words = min(budget, @words.left)
  for _ in 0..words {
    invariant @is_in_time(volume, live, retired)
    invariant @forgets_nothing(old self)
    invariant if (old self).has_cleared(old retired) { @has_cleared(retired) }
    invariant only_clears(old retired, retired)

    if @words.next() is some(word) { @compare_word(live, edit retired, word) }
  }

  links = min(budget - words, @links.left)
  for _ in 0..links {
    invariant @is_in_time(volume, live, retired)
    invariant @forgets_nothing(old self)
    invariant if (old self).has_cleared(old retired) { @has_cleared(retired) }
    invariant only_clears(old retired, retired)

    if @links.next() is some(inode) { @compare_link(volume, live, edit retired, inode) }
  }

  words + links
}

pub fn Audit.take_findings(edit self) -> List<Finding> { replace(edit @found, []) }

// The hook, which has to hear of a change before the live tables do.
pub fn Audit.before(edit self, volume: Inodes, live: Tables, edit retired: Tables, change: Change) {
  proved require if change is :allocated(inode) { retired.link_count(inode) == 0 }
  proved require @is_in_time_for(change, volume, live, retired)

  claim @is_in_time(volume, live, retired) and not @awaits(change)
  claim @forgets_nothing(old self)
  claim if (old self).has_cleared(old retired) { @has_cleared(retired) }
  claim only_clears(old retired, retired)

  match change {
    :added(_, record) | :removed(_, record) => match record {
      :name(inode) => @before_link(volume, live, edit retired, inode)
      :dead_name => {}
      :run(run) => @before_word(live, edit retired, run.word())
    }
    :freed(inode) => @before_link(volume, live, edit retired, inode)

    // A vacant inode's count is 0 in both tables. Comparing it now would take it for an orphan.
    :allocated(inode) => _ = @links.go_early(inode)
  }
}

pub fn Audit.before_link(
  edit self,
  volume: Inodes,
  live: Tables,
  edit retired: Tables,
  inode: Size,
) {
  proved require @is_in_time(volume, live, retired)

  claim @is_in_time(volume, live, retired) and not @links.is_waiting(inode)
  claim @forgets_nothing(old self)
  claim if (old self).has_cleared(old retired) { @has_cleared(retired) }
  claim only_clears(old retired, retired)

  if @links.go_early(inode) { @compare_link(volume, live, edit retired, inode) }
}

pub fn Audit.before_word(edit self, live: Tables, edit retired: Tables, word: Size) {
  proved require @words_are_in_time(live, retired)

  claim @words_are_in_time(live, retired) and not @words.is_waiting(word)
  claim @forgets_nothing(old self)
  claim if (old self).has_cleared(old retired) { @has_cleared(retired) }
  claim only_clears(old retired, retired)

  if @words.go_early(word) { @compare_word(live, edit retired, word) }
}

fn Audit.compare_link(edit self, volume: Inodes, live: Tables, edit retired: Tables, inode: Size) {
  proved require link_is_as_at(@at_swap, volume, live, retired, inode)

  claim identical(self, Audit { ..old self, found: @found })
  claim every fault: Fault {
    is_here = fault == :link_count(inode) or fault == :orphan(inode)
    if fault.is_in(old @found) or (is_here and @at_swap.has(fault)) { fault.is_in(@found) }
  }

  count = Mismatch { recorded: replace(edit retired.links[inode], 0), actual: live.links[inode] }
  if count.recorded != count.actual { @found.push(:link_count(volume.node_at(inode), count)) }
  if count.actual == 0 and volume.all[inode] is not :vacant {
    @found.push(:orphan(volume.node_at(inode)))
  }
}

fn Audit.compare_word(edit self, live: Tables, edit retired: Tables, word: Size) {
  proved require every block: Size {
    if block / word_bits == word { block_is_as_at(@at_swap, live, retired, block) }
  }

  claim identical(self, Audit { ..old self, found: @found })
  claim every fault: Fault {
    is_here =
      fault is :marked_free(block) | :leaked(block) | :shared(block) and block / word_bits == word
    if fault.is_in(old @found) or (is_here and @at_swap.has(fault)) { fault.is_in(@found) }
  }

  recorded = retired.free_map.take_word(word)
  actual = live.free_map.used[word]
  @report_runs(word, actual & ~recorded, :marked_free)
  @report_runs(word, recorded & ~actual, :leaked)
  @report_runs(word, live.free_map.shared_in(word), :shared)
}

type BlockProblem = marked_free | leaked | shared

fn BlockProblem.found_in(self, run: Run) -> Finding {
  match self {
    :marked_free => :marked_free(run)
    :leaked => :leaked(run)
    :shared => :shared(run)
  }
}

fn Audit.report_runs(edit self, word: Size, bits: u64, problem: BlockProblem) {
  proved require every run: Run {
    if run.word() == word and (run.mask() & ~bits) == 0 {
      @at_swap.bears_out(problem.found_in(run))
    }
  }

  claim identical(self, Audit { ..old self, found: @found })
  claim terminates
  claim (old @found).is_prefix_of(@found)
  claim every block: Size {
    if block / word_bits == word and has_bit(bits, block % word_bits) {
      any run: Run { run.has(block) and @found.has(problem.found_in(run)) }
    }
  }

  var left = bits
  while left != 0 {
    decreases left.count_ones()
    invariant (left & ~bits) == 0 and (old @found).is_prefix_of(@found)
    invariant every block: Size {
      if block / word_bits == word and has_bit(bits & ~left, block % word_bits) {
        any run: Run { run.has(block) and @found.has(problem.found_in(run)) }
      }
    }

    invariant every made in @found { @at_swap.bears_out(made) }

    run = free_map.lowest_run(word, left)
    @found.push(problem.found_in(run))
    prove (left & ~run.mask()).count_ones() < left.count_ones() by {
      clearing_leaves_fewer(left, run.mask())
    }

    left &= ~run.mask()
  }
}
