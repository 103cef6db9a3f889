// The second half of a check, which says how the retired tables differ from the corrected ones.
//
// The corrected tables are already live, and go on changing. So just before a record that hasn't
// been compared changes, it's compared out of turn. Every record is thus compared once, as it stood
// at the swap. Comparing a retired record also clears it, ready to be the next check's shadow.

import ./findings { Finding, Mismatch }
import ./free_map { Run, word_bits }
import ./inodes { Inodes }
import ./tables { Change, Tables }

// Tracks which of a table's records have yet to be compared. Their turns go from last to first.
type Turns { left: Size = 0, went_early: List<Bool> }
  claim every index in @left..@went_early.size { not @went_early[index] }

spec fn Turns.is_waiting(self, index: Int) -> Bool {
  index < @left and @went_early.get(index) != true
}

fn Turns.new(size: Size) -> Turns { Turns { went_early: List.filled(size, false) } }

// Returns the record whose turn it is, or none if that one has gone early.
fn Turns.next(edit self) -> Size? {
  @left -= 1
  if replace(edit @went_early[@left], false) { none } else { @left }
}

// Returns whether a record was still waiting for its turn.
fn Turns.go_early(edit self, index: Size) -> Bool {
  index < @left and not replace(edit @went_early[index], true)
}

pub type Audit { links: Turns, words: Turns, found: List<Finding> = [] }

// Every retired record is empty, except those that are waiting to be compared.
pub spec fn Audit.has_cleared(self, retired: Tables) -> Bool {
  map = retired.free_map
  map.free_count == map.block_count
    and (every inode: Size { @links.is_waiting(inode) or retired.link_count(inode) == 0 })
    and (every word, bits in map.used { @words.is_waiting(word) or bits == 0 })
    and (every block: Size {
      @words.is_waiting(block / word_bits) or map.extra(block) == 0
    })
}

pub spec fn only_clears(before: Tables, after: Tables) -> Bool {
  after.free_map.block_count == before.free_map.block_count and every inode: Size {
    if before.link_count(inode) == 0 { after.link_count(inode) == 0 }
  }
}

pub proof fn ends_empty(audit: Audit, retired: Tables) {
  claim if audit.has_cleared(retired) and not audit.is_running() { retired.are_empty() }
}

pub fn Audit.new(empty: Tables) -> Audit {
  Audit { links: Turns.new(empty.links.size), words: Turns.new(empty.free_map.used.size) }
}

pub fn Audit.is_running(self) -> Bool { @links.left > 0 or @words.left > 0 }

// Call this as the tables are swapped.
pub fn Audit.start(edit self, volume: Inodes, live: Tables, edit retired: Tables, dead_names: Int) {
  require not @is_running()

  claim if (old retired).skip_vacant(volume)
      and retired.free_map.block_count == live.free_map.block_count {
    @has_cleared(retired)
  }

  claim only_clears(old retired, retired)

  @links.left = volume.all.size
  @words.left = live.free_map.used.size
  total = Mismatch { recorded: retired.free_map.free_count, actual: live.free_map.free_count }
  retired.free_map.free_count = retired.free_map.block_count
  if total.recorded != total.actual { @found.push(:free_blocks(total)) }
  if dead_names > 0 { @found.push(:dead_names(dead_names)) }
}

// Compares at most `budget` records, and returns how many.
pub fn Audit.advance(
  edit self,
  volume: Inodes,
  live: Tables,
  edit retired: Tables,
  budget: Size,
) -> Size {
  claim result == min(budget, old @words.left + old @links.left)
  claim Audit.compare_word.calls.size + Audit.compare_link.calls.size <= result
  claim @words.left + @links.left == old @words.left + old @links.left - result
  claim if (old self).has_cleared(old retired) { @has_cleared(retired) }
  claim only_clears(old retired, retired)

  words = min(budget, @words.left)
  for _ in 0..words {
    invariant if (old self).has_cleared(old retired) { @has_cleared(retired) }
    invariant only_clears(old retired, retired)

    if @words.next() is some(word) { @compare_word(live, edit retired, word) }
  }

  links = min(budget - words, @links.left)
  for _ in 0..links {
    invariant if (old self).has_cleared(old retired) { @has_cleared(retired) }
    invariant only_clears(old retired, retired)

    if @links.next() is some(inode) { @compare_link(volume, live, edit retired, inode) }
  }

  words + links
}

pub fn Audit.take_findings(edit self) -> List<Finding> { replace(edit @found, []) }

// The hook, which has to hear of a change before the live tables do.
pub fn Audit.before(edit self, volume: Inodes, live: Tables, edit retired: Tables, change: Change) {
  proved require if change is :allocated(inode) { retired.link_count(inode) == 0 }

  claim if (old self).has_cleared(old retired) { @has_cleared(retired) }
  claim only_clears(old retired, retired)

  match change {
    :added(_, record) | :removed(_, record) => match record {
      :name(inode) => @before_link(volume, live, edit retired, inode)
      :dead_name => {}
      :run(run) => @before_word(live, edit retired, run.word())
    }
    :freed(inode) => @before_link(volume, live, edit retired, inode)

    // A vacant inode's count is 0 in both tables. Comparing it now would take it for an orphan.
    :allocated(inode) => _ = @links.go_early(inode)
  }
}

pub fn Audit.before_link(
  edit self,
  volume: Inodes,
  live: Tables,
  edit retired: Tables,
  inode: Size,
) {
  claim if (old self).has_cleared(old retired) { @has_cleared(retired) }
  claim only_clears(old retired, retired)

  if @links.go_early(inode) { @compare_link(volume, live, edit retired, inode) }
}

pub fn Audit.before_word(edit self, live: Tables, edit retired: Tables, word: Size) {
  claim if (old self).has_cleared(old retired) { @has_cleared(retired) }
  claim only_clears(old retired, retired)

  if @words.go_early(word) { @compare_word(live, edit retired, word) }
}

fn Audit.compare_link(edit self, volume: Inodes, live: Tables, edit retired: Tables, inode: Size) {
  count = Mismatch { recorded: replace(edit retired.links[inode], 0), actual: live.links[inode] }
  if count.recorded != count.actual { @found.push(:link_count(volume.node_at(inode), count)) }
  if count.actual == 0 and volume.all[inode] is not :vacant {
    @found.push(:orphan(volume.node_at(inode)))
  }
}

fn Audit.compare_word(edit self, live: Tables, edit retired: Tables, word: Size) {
  recorded = retired.free_map.take_word(word)
  actual = live.free_map.used[word]
  @report_runs(word, actual & ~recorded, run => :marked_free(run))
  @report_runs(word, recorded & ~actual, run => :leaked(run))
  @report_runs(word, live.free_map.shared_in(word), run => :shared(run))
}

fn Audit.report_runs(edit self, word: Size, bits: u64, finding: fn(Run) -> Finding) {
  var left = bits
  while left != 0 {
    run = free_map.lowest_run(word, left)
    @found.push(finding(run))
    left &= ~run.mask()
  }
}
