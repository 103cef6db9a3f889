// A simulated volume whose link counts and free map can be checked and repaired while it's in use.

pub module

part salvaging, proofs/repair

import ./audit { Audit }
import ./blocks { Blocks }
import ./checker { Checker }
import ./counting { Subject, everywhere, weight }
import ./extents { Extent, File }
import ./findings
import ./free_map { FreeMap }
import ./inodes { Directory, Inode, Inodes, Owner, Place, Removal }
import ./salvage { Job, Salvage }
import ./scan { Scan }
import ./search { Search }
import ./tables { Tables }
import ./truth { Fault, Snapshot }

pub type BlockCount = free_map.BlockCount
pub type Budget = checker.Budget
pub type Finding = findings.Finding
pub type Mismatch = findings.Mismatch
pub type Node = inodes.Node
pub type Phase = checker.Phase
pub type Progress = checker.Progress
pub type Refusal = inodes.Refusal
pub type Run = free_map.Run

pub const root: Node = inodes.root

// The root directory takes one of the inodes.
pub data Geometry { inode_count: Size, block_count: BlockCount, block_size: Size }
  where inode_count >= 1 and block_size >= 1 and block_count <= Size.largest() / block_size

// Overwrites a link count, flips a block's bit in the free map, or overwrites the free total.
pub type Damage = link_count(Node, u32) | flip_block(u32) | free_blocks(BlockCount)

// A call that's refused fails with a Refusal, and changes nothing.
//
// Calls trust the tables, as a real file system's do, so damage spreads until it's repaired. A
// count that's too low frees a file that still has names, which are then dead. One that's too high
// leaves an orphan, with no name. A block that's wrongly marked free is given to a second file.
pub type Volume {
  internal readonly inodes: Inodes,
  internal readonly blocks: Blocks,
  internal readonly tables: Tables,
  internal readonly checker: Checker,
  internal readonly salvage: Salvage,

  // The word of the free map where the next search for space begins.
  search_from: Size = 0,
}
  // Each change is counted exactly once: whatever calls and faults come during a scan, its shadow
  // tables equal a plain count of the records that it has covered, leftovers aside.
  claim if @checker.is_scanning { @checker.scan.is_exact(@inodes, @checker.spare) }
  claim @checker.will_sweep_all(@inodes)
  claim @checker.fits(@inodes, @tables)
  claim @checker.audit.is_in_time(@inodes, @tables)
  claim if @checker.phase() is :idle { not @salvage.is_due } else { not @salvage.is_running() }
  claim if @salvage.is_running() { @checker.is_at_rest() }
  // No other call or fault ends a check or a salvage, drops something from a report, or makes
  // either take more reads.
  claim every method except [step, step_salvage, start_check, start_salvage, cancel] {
    @keeps_check_on_course(old self)
  }
  claim every pub method except [step] {
    if fails { identical(self, old self) }
  }
  // Only a fault makes right tables wrong, or a healthy volume unhealthy.
  claim every method except [damage] {
    if (old self).has_right_tables() { @has_right_tables() }
  }
  claim every pub method except [damage] {
    if (old self).is_healthy() { @is_healthy() }
  }
  claim every pub method except [damage] {
    if (old self).is_intact() { @is_intact() }
  }
  // Whatever happens to a file's blocks, only its own appends and truncations count as written.
  claim every pub method except [append, truncate] {
    every node: Node { @remembers(old self, node) }
  }

// The volume knows these to be the bytes that were appended to a file and not truncated away.
pub spec fn Volume.was_written(self, file: Node, bytes: [u8]) -> Bool {
  found = @inodes.file_at(file.index)
  @exists(file)
    and not @is_directory(file)
    and found.size == bytes.size
    and @blocks.fit(found)
    and @blocks.were_given(file.index, found, bytes, 0)
}

// What had been written to a file is still known, unless the file is gone.
pub spec fn Volume.remembers(self, before: Volume, file: Node) -> Bool {
  opaque

  every bytes: List<u8> {
    if before.was_written(file, bytes) and @exists(file) { @was_written(file, bytes) }
  }
}

// The file's blocks hold what was written to it, so `read` gives that.
pub spec fn Volume.is_readable(self, file: Node, bytes: [u8]) -> Bool {
  found = @inodes.file_at(file.index)
  @was_written(file, bytes) and @blocks.hold(found, bytes, found.block_count())
}

pub spec fn Volume.keeps_readable(self, before: Volume) -> Bool {
  every file: Node {
    every bytes: List<u8> {
      if before.is_readable(file, bytes) { @is_readable(file, bytes) }
    }
  }
}

// No node has been freed, no live name has changed, and what was written to each file is the same.
pub spec fn Volume.loses_nothing(self, before: Volume) -> Bool {
  @inodes.has_same_nodes(before.inodes)
    and @inodes.keeps_live_names(before.inodes)
    and every file: Node { @remembers(before, file) }
}

// The live tables equal a plain count of all the names and runs.
pub spec fn Volume.has_right_tables(self) -> Bool { @tables.match_records(@inodes, everywhere()) }

// Nothing is wrong, and no report of something that was is still being made.
pub spec fn Volume.is_healthy(self) -> Bool {
  @snapshot().is_healthy() and (@phase() is not :reporting or @at_swap().is_healthy())
}

// It's healthy, and has nothing that a check can't see either: no file has been written over, and
// no salvage has yet to report one that was.
pub spec fn Volume.is_intact(self) -> Bool {
  @is_healthy() and @blocks.originals.is_empty() and not @salvage.owes_finding()
}

// The most reads that the running check can still take, or after it, a salvage's last phase.
pub spec fn Volume.reads_left(self) -> Int {
  claim result >= Int(@is_checking())

  if @salvage.is_running() {
    @salvage.reads_left(@inodes, @word_count())
  } else if @checker.is_scanning {
    @checker.scan.reads_left(@inodes) + @reads_after_scan()
  } else {
    @checker.audit.reads_left()
  }
}

// The swap takes one, and the report at most one for each word of the free map and each inode.
spec fn Volume.reads_after_scan(self) -> Int {
  1 + @tables.free_map.block_count.ceil_div(64) + @inodes.capacity
}

// A salvage's last phase takes at most three for each inode, and one for each name, each block of a
// file and each word of the free map.
spec fn Volume.reads_to_salvage(self) -> Int {
  3 * @inodes.all.size + @inodes.all.sum(inode => inodes.length_of(inode)) + @word_count()
}

spec fn Volume.word_count(self) -> Size { @tables.free_map.used.size }

spec fn Volume.snapshot(self) -> Snapshot { Snapshot { volume: @inodes, tables: @tables } }

spec fn Volume.at_swap(self) -> Snapshot { @checker.audit.at_swap }

pub fn Volume.new(geometry: Geometry) -> Volume {
  claim result.is_intact() and not result.is_checking()
  claim result.inodes.capacity == geometry.inode_count
  claim result.tables.free_map.block_count == geometry.block_count

  var live = Tables.new(geometry.inode_count, geometry.block_count)
  live.add(:name(root.index))
  records = Inodes.new(geometry.inode_count)
  Volume {
    blocks: Blocks.new(geometry.block_count, geometry.block_size),
    tables: live,
    checker: Checker.new(records, geometry.inode_count, geometry.block_count),
    salvage: Salvage.new(geometry.inode_count),
    inodes: records,
  }
}

// Fails with :gone for a dead name.
pub fn Volume.lookup(self, directory: Node, name: Str) -> Node fails Refusal {
  node = @entry(directory, name)
  if not @exists(node) { fail Refusal.gone }
  node
}

// Returns a directory's names and what they lead to, in no particular order.
pub fn Volume.list(self, directory: Node) -> List<(Text, Node)> fails Refusal {
  @inodes.directory(directory).entries.map((name, node) => (name, node))
}

pub fn Volume.exists(self, node: Node) -> Bool { @inodes.has(node) }

pub fn Volume.is_directory(self, node: Node) -> Bool { @inodes.is_directory(node) }

// Returns the count that's on record, which is wrong if it has been damaged.
pub fn Volume.link_count(self, node: Node) -> Int fails Refusal {
  if not @exists(node) { fail Refusal.gone }
  @tables.links[node.index]
}

// Returns the total that's on record, which is wrong if it has been damaged.
pub fn Volume.free_blocks(self) -> Int { @tables.free_map.free_count }

pub fn Volume.size(self, file: Node) -> Size fails Refusal { @inodes.file(file).size }

// Returns exactly the bytes that were appended and not truncated away, or fails with :overwritten.
pub fn Volume.read(self, file: Node) -> List<u8> fails Refusal {
  // It never gives wrong bytes, and never refuses right ones.
  claim every bytes: List<u8> {
    if @was_written(file, bytes) and succeeds { result == bytes }
  }

  claim every bytes: List<u8> {
    if @read_unverified(file) returns lying {
      if @was_written(file, bytes) and fails { fails :overwritten and lying != bytes }
    }
  }

  claim every bytes: List<u8> {
    if @was_written(file, bytes) { succeeds == @is_readable(file, bytes) }
  }

  if @blocks.is_overwritten(file.index, @inodes.file(file)) { fail Refusal.overwritten }
  @read_unverified(file)
}

// Returns a file's bytes as they now lie, even if they're wrong, to recover what's left of it.
pub fn Volume.read_unverified(self, file: Node) -> List<u8> fails Refusal {
  @blocks.read(@inodes.file(file))
}

pub fn Volume.create_file(edit self, directory: Node, name: Str) -> Node fails Refusal {
  claim if succeeds { @was_written(result, []) }

  @create(directory, name, :file(extents.empty_file))
}

pub fn Volume.create_directory(edit self, parent: Node, name: Str) -> Node fails Refusal {
  @create(parent, name, :directory(Box.of(Directory { parent })))
}

fn Volume.create(edit self, directory: Node, name: Str, take inode: Inode) -> Node {
  proved require inode is not :vacant and inodes.slots_in(inode) == 0

  claim if (old self).is_healthy() { @is_healthy() }

  @require_unused(directory, name)
  node = @inodes.allocate(inode)
  @checker.apply(@inodes, edit @tables, :allocated(node.index))
  @add_entry(directory, name, node)
  node
}

// Gives a file another name.
pub fn Volume.link(edit self, directory: Node, name: Str, file: Node) fails Refusal {
  _ = @inodes.file(file)
  @require_unused(directory, name)
  @add_entry(directory, name, file)
}

// Removes a name of a file or an empty directory. A file is freed when its link count reaches 0.
pub fn Volume.remove(edit self, directory: Node, name: Str) fails Refusal {
  // No other name is touched, and no other node is freed.
  claim @inodes.has_same_names_but(old @inodes, directory.index, name)
  claim every other: Node {
    if (old self).exists(other) and not @exists(other) {
      (old self).entry(directory, name) == other
    }
  }

  node = @entry(directory, name)
  is_directory = @is_directory(node)
  if is_directory and not @inodes.directory(node).entries.is_empty() { fail Refusal.not_empty }
  @remove_entry(directory, name)
  if is_directory or (@exists(node) and @link_count(node) == 0) { @free(node) }
}

// Moves a name. As in POSIX, a file replaces a file and a directory replaces an empty directory,
// and nothing happens if both names already lead to the same node.
pub fn Volume.rename(edit self, from: Node, name: Str, to: Node, new_name: Str) fails Refusal {
  node = @lookup(from, name)
  replaced = @inodes.directory(to).entries.get(new_name)
  if replaced == node { return }

  is_directory = @is_directory(node)
  if is_directory and @inodes.is_within(to, node) { fail Refusal.into_itself }
  if replaced is some(other) {
    if @exists(other) and @is_directory(other) != is_directory {
      fail if is_directory { Refusal.not_a_directory } else { Refusal.not_a_file }
    }

    @remove(to, new_name)
  }

  @move_entry(from, name, to, new_name, node)
  if is_directory { @inodes.set_parent(node.index, to) }
}

// A shared block is never written to, so a file that ends partway through one moves to a new block.
pub fn Volume.append(edit self, file: Node, bytes: [u8]) fails Refusal {
  claim every other: Node { other == file or @remembers(old self, other) }
  claim every earlier: List<u8> {
    if succeeds and (old self).was_written(file, earlier) { @was_written(file, earlier + bytes) }
  }

  size = @size(file)
  if bytes.is_empty() { return }

  moved = @shared_tail(@inodes.file(file))
  needed = @blocks.needed_for(size + bytes.size) - @blocks.needed_for(size - moved.size)
  runs = @tables.free_map.find_space(needed, @search_from) else fail Refusal.no_space
  if moved.is_empty() {
    @add_runs(file, runs)
  } else {
    @move_tail(file, moved, runs[0])
    @add_runs(file, runs[1..])
  }

  prove if (old self).is_healthy() { counting.is_unharmed(@inodes) }
  prove @keeps_files_but(old self, file.index) and @inodes.has_same_nodes(old @inodes)
  prove every earlier: List<u8> {
    if (old self).was_written(file, earlier) {
      @file_at(file).size == earlier.size
        and @file_at(file).block_count() == @blocks.needed_for(size + bytes.size)
        and @blocks.were_given(file.index, @file_at(file), earlier, 0)
    }
  }

  proof counting.unharmed_shares_nothing(@inodes)

  @write_end(file, bytes)

  // No other file's blocks have changed. Without this step, the proof is only found now and then.
  proof others_are_remembered(old self, self, file)
}

// Keeps the first `size` bytes of a file.
pub fn Volume.truncate(edit self, file: Node, size: Size) fails Refusal {
  claim every other: Node { other == file or @remembers(old self, other) }
  claim every earlier: List<u8> {
    if succeeds and (old self).was_written(file, earlier) { @was_written(file, earlier[..size]) }
  }

  if size > @size(file) { fail Refusal.past_end }
  var excess = @blocks.needed_for(@size(file)) - @blocks.needed_for(size)
  while excess > 0 {
    invariant if (old self).has_right_tables() { @has_right_tables() }
    invariant @keeps_files_but(old self, file.index) and @inodes.has_same_nodes(old @inodes)
    invariant (old self).file_at(file).starts_with(@file_at(file)) and excess >= 0
    invariant if (old @blocks).fit((old self).file_at(file)) {
      @file_at(file).block_count() == @blocks.needed_for(size) + excess
    }

    invariant @keeps_own_writes(old self, file)

    excess -= @remove_run(file, excess).count
  }

  @inodes.set_size(file.index, size)
}

// Frees an orphan. To keep one instead, give it a name with `link`.
pub fn Volume.discard(edit self, file: Node) fails Refusal {
  spec is_file = (old self).exists(file) and not (old self).is_directory(file)
  claim succeeds == (is_file and (old @tables).link_count(file.index) == 0)

  // While the tables are right, a file with a name is safe, even if a report called it an orphan.
  claim if succeeds and (old self).has_right_tables() { (old self).count(:inode(file.index)) == 0 }

  _ = @inodes.file(file)
  if @link_count(file) != 0 { fail Refusal.still_linked }
  @free(file)
}

// Starts a check, which does nothing until `step` is called.
pub fn Volume.start_check(edit self) fails Refusal {
  claim fails == (old self).is_checking()
  claim if succeeds { not @salvage.is_due }
  claim identical(@inodes, old @inodes)
    and identical(@blocks, old @blocks)
    and identical(@tables, old @tables)

  // The scan takes at most a read for each inode, name and run that there is now.
  claim if succeeds {
    @phase() is :scanning
      and @reads_left()
        <= @inodes.all.size + @inodes.all.sum(inode => inodes.slots_in(inode)) + @reads_after_scan()
  }

  if @is_checking() { fail Refusal.check_running }
  @checker.start(@inodes)
}

// Starts a check, and follows its report with a phase that undoes the harm that damage has done.
// Orphans are linked into `directory`.
pub fn Volume.start_salvage(edit self, directory: Node) fails Refusal {
  claim fails == ((old self).is_checking() or not (old self).is_directory(directory))
  claim identical(@inodes, old @inodes)
    and identical(@blocks, old @blocks)
    and identical(@tables, old @tables)

  claim if succeeds {
    @salvage.is_due
      and @phase() is :scanning
      and @reads_left()
        <= @inodes.all.size + @inodes.all.sum(inode => inodes.slots_in(inode)) + @reads_after_scan()
  }

  if @is_checking() { fail Refusal.check_running }
  _ = @inodes.directory(directory)
  @start_check()
  @salvage.request(directory)
}

// Ends a check or a salvage at once, and undoes nothing. Only a report that has begun goes on to
// its end as it's stepped, and then no last phase follows it.
pub fn Volume.cancel(edit self) {
  // It changes no name, byte, link count or free space, and so nothing that `read` goes by.
  claim identical(self, Volume { ..old self, checker: @checker, salvage: @salvage })

  // Only a report goes on, with all that it had left to say.
  spec is_reporting = (old self).phase() is :reporting
  claim @phase() == if is_reporting { Phase.reporting } else { Phase.idle }
  claim not @salvage.is_due and identical(@checker.audit, old @checker.audit)
  claim if is_reporting { @reads_left() == (old self).reads_left() }

  // With nothing to call off, as after a cancel, it does nothing.
  claim if (old self).phase() is :idle | :reporting and not old @salvage.is_due {
    identical(self, old self)
  }

  // Replacing or dropping a table would hold up the tills.
  claim never allocates
  claim never frees

  prove every subject: Subject {
    counting.count(@inodes, @checker.scan.covered(), subject) <= @count(subject)
  } by {
    counting.region_has_no_more(@inodes, @checker.scan.covered(), subject)
  }

  @checker.cancel()
  @salvage.cancel()
}

pub fn Volume.phase(self) -> Phase {
  if @salvage.is_running() { :salvaging } else { @checker.phase() }
}

pub fn Volume.is_checking(self) -> Bool { @phase() is not :idle }

// Takes a check or a salvage further by at most `budget` reads. Any calls may be made between two
// steps. With neither running, it does nothing.
pub fn Volume.step(edit self, budget: Budget) -> Progress {
  spec salvages = (old self).phase() is :salvaging
  claim result.reads <= budget and (result.reads >= 1) == (old self).is_checking()

  // The last phase follows just a salvage's report, and its limit is fixed as it begins.
  claim Int(old @salvage.is_due)
    == Int(@salvage.is_due) + Int(not salvages and @phase() is :salvaging)
  claim if not salvages and @phase() is :salvaging {
    (old self).phase() is :reporting
      and result.reads <= (old self).reads_left()
      and @reads_left() <= @reads_to_salvage()
  } else {
    @reads_left() <= (old self).reads_left() - result.reads
  }

  // The reads that it reports cover the records that the scan and the report really go through.
  claim terminates
  claim Scan.read_next.calls.size + Audit.compare_word.calls.size + Audit.compare_link.calls.size
    <= result.reads
  claim Inodes.record.calls.size <= result.reads
  claim salvages or Inodes.slot_count.calls.size <= result.reads
  claim salvages or Tables.add.calls.size + FreeMap.take_word.calls.size <= result.reads
  claim salvages or FreeMap.clear_word.calls.size <= result.reads
  claim Salvage.read_next.calls.size <= result.reads and Volume.do_job.calls.size <= result.reads
  claim Search.next.calls.size <= result.reads and Blocks.put_back.calls.size <= result.reads

  // No work piles up for a step: it has at most three findings for each block of a word it reads.
  claim result.findings.size <= 3 * 64 * result.reads

  // Only the steps of a salvage's last phase change a name or a byte.
  claim salvages or (identical(@inodes, old @inodes) and identical(@blocks, old @blocks))

  // A salvage loses nothing, and while the tables are right, a file that reads goes on reading.
  claim @loses_nothing(old self)
  claim if (old self).has_right_tables() { @keeps_readable(old self) }

  // The step after the scan's last puts the shadow tables in, and no other step of a check changes
  // a table.
  spec swaps = old @checker.is_scanning and (old @checker.scan).is_complete()
  claim salvages or identical(@tables, if swaps { old @checker.spare } else { old @tables })

  // A scan can only end in the swap, and the tables that go in are right.
  claim (@phase() is :scanning) == (old @checker.is_scanning and not swaps)
  claim if swaps { @has_right_tables() }

  // Each finding is true of the volume as it was just before the swap.
  claim identical(@at_swap(), if swaps { (old self).snapshot() } else { (old self).at_swap() })
  claim salvages or every finding in result.findings { @at_swap().bears_out(finding) }

  // All that was wrong is reported exactly once. It's owed from the swap until a step reports it,
  // and the check can't end first.
  claim every fault: Fault {
    was_owed = (swaps and @at_swap().has(fault)) or (old @checker.audit).owes(fault)
    is_owed = @checker.audit.owes(fault)
    fault.times_in(result.findings) + Int(is_owed) == Int(was_owed)
      and (not is_owed or @phase() is :reporting)
  }

  // A healthy volume never draws a complaint.
  claim if (old self).is_healthy() and not salvages { result.findings.is_empty() } by {
    if result.findings.first() is some(finding) {
      truth.health_bears_out_nothing(@at_swap(), finding)
    }
  }

  // Nor does a salvage change or report anything, unless bytes were overwritten too.
  claim if (old self).is_intact() and salvages {
    result.findings.is_empty()
      and identical(@inodes, old @inodes)
      and identical(@blocks, old @blocks)
      and identical(@tables, old @tables)
  }

  // Nothing is installed while any place at all is left to scan.
  claim every place: Place {
    salvages
      or identical(@tables, old @tables)
      or (old @checker.is_scanning and (old @checker.scan).covered().has(place.inode, place.slot))
  }

  if @salvage.is_running() { return @step_salvage(budget) }
  progress = @checker.step(@inodes, edit @tables, budget)
  if @salvage.is_due and @checker.phase() is :idle { @salvage.begin(@inodes) }
  progress
}

// Simulates a fault in the tables. A block that's flipped has to be one of the volume's.
pub fn Volume.damage(edit self, fault: Damage) fails Refusal {
  require if fault is :flip_block(block) { block < @tables.free_map.block_count }

  match fault {
    :link_count(node, count) => {
      if not @exists(node) { fail Refusal.gone }
      @checker.before_link_fault(@inodes, @tables, node.index)
      @tables.links[node.index] = count
    }
    :flip_block(block) => {
      @checker.before_block_fault(@tables, block)
      @tables.free_map.flip(block)
      @salvage.after_word_change(@tables.free_map, block / free_map.word_bits)
    }
    :free_blocks(count) => @tables.free_map.free_count = count
  }
}

fn Volume.entry(self, directory: Node, name: Str) -> Node {
  @inodes.directory(directory).entries.get(name) else fail Refusal.no_such_name
}

fn Volume.require_unused(self, directory: Node, name: Str) {
  if @inodes.directory(directory).entries.has(name) { fail Refusal.name_taken }
}

// Returns the bytes that a file has in its last block, if that's shared and they don't fill it.
fn Volume.shared_tail(self, file: File) -> List<u8> {
  claim if @is_healthy() { result.is_empty() }
  claim result.size <= file.size
    and @blocks.needed_for(file.size - result.size)
      == @blocks.needed_for(file.size) - Int(not result.is_empty())

  last = file.extents.last() else return []
  block = last.run.end() - 1
  if @tables.free_map.is_shared(block) { @blocks.read_tail(block, file.size) } else { [] }
}

// Gives a file a run in place of its last block, whose bytes move to the start of that run.
fn Volume.move_tail(edit self, file: Node, tail: [u8], run: Run) {
  proved require @file_at(file).extents.last() is some(final)
    and @blocks.is_tail(tail, final.run.end() - 1, @file_at(file).size)

  claim @keeps_files_but(old self, file.index) and @inodes.has_same_nodes(old @inodes)
  claim @file_at(file).block_count() == (old self).file_at(file).block_count() - 1 + run.count
  claim @file_at(file).size == (old self).file_at(file).size
  claim every earlier: List<u8> {
    if (old self).was_written(file, earlier) {
      @blocks.were_given(file.index, @file_at(file), earlier, 0)
    }
  }

  owner = Owner { inode: file.index, position: @inodes.length(file.index) - 1 }
  original = copy @blocks.originals.get(owner)
  _ = @remove_run(file, 1)
  @add_run(file, run)
  @blocks.write_tail(@inodes, owner, run.first, tail, original)
  prove every earlier: List<u8> {
    if (old self).was_written(file, earlier) {
      @blocks.were_given(file.index, @file_at(file), earlier, 0)
    }
  } by {
    blocks.tail_moves(
      old @blocks,
      @blocks,
      (old self).file_at(file),
      @file_at(file),
      owner,
      earlier,
    )
  }
}

// Adds bytes to a file that already has the blocks for them.
fn Volume.write_end(edit self, file: Node, bytes: [u8]) {
  spec was = (old self).file_at(file)
  claim if succeeds { @file_at(file).size == was.size + bytes.size }
  claim if (old @blocks.originals).is_empty() and (old @inodes).has_sole_owners() {
    @blocks.originals.is_empty()
  }

  claim @keeps_files_but(old self, file.index) and @inodes.has_same_nodes(old @inodes)
  claim @inodes.has_same_counts(old @inodes)
    and identical(@tables, old @tables)
    and identical(@checker, old @checker)
  claim every earlier: List<u8> {
    if succeeds
        and earlier.size == was.size
        and was.block_count() == @blocks.needed_for(@file_at(file).size)
        and (old @blocks).were_given(file.index, was, earlier, 0) {
      @was_written(file, earlier + bytes)
    }
  }

  @inodes.set_size(file.index, @size(file) + bytes.size)
  @blocks.write_end(@inodes, file.index, bytes)
}

fn Volume.add_entry(edit self, directory: Node, name: Str, node: Node) {
  proved require node.index != 0 and @inodes.has(node)

  claim @keeps_files(old self) and @inodes.keeps_live_names(old @inodes)
  claim if (old @checker).is_at_rest() { identical(@checker, old @checker) }
  claim @inodes.has_same_nodes(old @inodes)
  claim every subject: Subject {
    @count(subject) == (old self).count(subject) + weight(:name(node.index), subject)
  }

  @checker.before_growth(@inodes, directory.index)
  @salvage.before_growth(@inodes, directory.index)
  place = @inodes.add_entry(directory.index, name, node)
  @checker.apply(@inodes, edit @tables, :added(place, :name(node.index)))
}

fn Volume.remove_entry(edit self, directory: Node, name: Str) {
  claim @keeps_files(old self)
  claim @inodes.has_same_nodes(old @inodes)
  claim @inodes.has_same_names_but(old @inodes, directory.index, name)
  claim if (old @checker).is_at_rest() { identical(@checker, old @checker) }
  claim if (old @inodes).named(directory.index, name) is some(node) {
    every subject: Subject {
      @count(subject) == (old self).count(subject) - weight((old @inodes).name_of(node), subject)
    }
  }

  Removal { gap, removed, last, moved } = @inodes.remove_entry(directory.index, name)
  prove every subject: Subject {
    counting.count(@inodes, everywhere(), subject)
      == counting.count(old @inodes, everywhere(), subject) - weight(removed, subject)
  }

  @checker.apply(@inodes, edit @tables, :removed(gap, removed))
  prove @checker.will_sweep_all(@inodes)

  // The last entry has moved into the gap, which may have taken it across the scan position.
  if gap != last {
    @checker.apply(@inodes, edit @tables, :removed(last, moved))
    @checker.apply(@inodes, edit @tables, :added(gap, moved))
  }

  spec (now, shadow) = (@checker.scan, @checker.spare)
  spec region = (old @checker.scan).covered()
  prove identical(now.covered(), region)
  prove if @checker.is_scanning {
    now.dead_names == counting.count(@inodes, region, :dead_names)
  }

  prove every inode: Size {
    if @checker.is_scanning {
      now.leftovers.links_counted(shadow, inode) == counting.count(@inodes, region, :inode(inode))
    }
  }

  prove every block: Size {
    if @checker.is_scanning {
      now.leftovers.owners_counted(shadow, block) == counting.count(@inodes, region, :block(block))
    }
  }
}

fn Volume.move_entry(edit self, from: Node, name: Str, to: Node, new_name: Str, node: Node) {
  proved require @inodes.named(from.index, name) == node and @inodes.has(node)

  claim @keeps_files(old self)
  claim @inodes.has_same_nodes(old @inodes)
  claim if (old self).is_healthy() { @is_healthy() }

  @remove_entry(from, name)
  @add_entry(to, new_name, node)
}

fn Volume.add_runs(edit self, file: Node, runs: [Run]) {
  claim @inodes.has_same_files_but(old @inodes, file.index) and identical(@blocks, old @blocks)
  claim @file_at(file).starts_with((old self).file_at(file))
  claim every earlier: List<u8> {
    was = (old self).file_at(file)
    if @blocks.needed_for(earlier.size) <= was.block_count()
        and @blocks.were_given(file.index, was, earlier, 0) {
      @blocks.were_given(file.index, @file_at(file), earlier, 0)
    }
  }

  claim @file_at(file).block_count()
    == (old self).file_at(file).block_count() + runs.sum(added => added.count)
  claim @inodes.has_same_nodes(old @inodes)
  claim every subject: Subject {
    @count(subject)
      == (old self).count(subject)
        + if subject is :block(block) { runs.count(added => added.has(block)) } else { 0 }
  }

  for run in runs {
    @add_run(file, run)
    @search_from = run.word()
  }
}

fn Volume.add_run(edit self, file: Node, run: Run) {
  claim @inodes.has_same_files_but(old @inodes, file.index) and identical(@blocks, old @blocks)
  claim @file_at(file).extends((old self).file_at(file), run)
  claim @inodes.has_same_nodes(old @inodes)
  claim every subject: Subject {
    @count(subject) == (old self).count(subject) + weight(:run(run), subject)
  }

  @checker.before_growth(@inodes, file.index)
  @salvage.before_growth(@inodes, file.index)
  place = @inodes.push_run(file.index, run)
  @checker.apply(@inodes, edit @tables, :added(place, :run(run)))
  @salvage.after_word_change(@tables.free_map, run.word())
}

// Lets go of at most `limit` blocks from the end of a file, and returns them.
fn Volume.remove_run(edit self, file: Node, limit: Size) -> Run {
  claim @has_only_lost_blocks(old self)
  claim if (old @blocks.originals).is_empty() { @blocks.originals.is_empty() }
  claim @keeps_files_but(old self, file.index) and @keeps_own_writes(old self, file)
  claim (old self).file_at(file).starts_with(@file_at(file)) and result.count <= limit
  claim @file_at(file).block_count() == (old self).file_at(file).block_count() - result.count

  (place, extent) = @inodes.pop_run(file.index, limit)
  @checker.apply(@inodes, edit @tables, :removed(place, :run(extent.run)))
  @salvage.after_word_change(@tables.free_map, extent.run.word())
  @blocks.release(file.index, extent)
  extent.run
}

// Frees a file or an empty directory.
fn Volume.free(edit self, node: Node) {
  proved require node.index != 0

  claim every other: Size {
    other == node.index or @inodes.has_same_node(old @inodes, other)
  }

  claim @keeps_files_but(old self, node.index)
  claim if (old @blocks.originals).is_empty() { @blocks.originals.is_empty() }
  claim @inodes.is_vacant(node.index) and @inodes.has_same_names(old @inodes)
  claim every subject: Subject {
    expected = counting.count_once_freed(old @inodes, node.index, everywhere(), subject)
    if subject is :block(_) { @count(subject) <= expected } else { @count(subject) == expected }
  }

  while @inodes.slot_count(node.index) > 0 { _ = @remove_run(node, free_map.word_bits) }

  @checker.apply(@inodes, edit @tables, :freed(node.index))
  @inodes.free(node)
}
