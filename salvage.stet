// The last phase of a salvage, which goes through the inodes and decides what each one needs. It
// only reads the volume, which does the jobs that it hands out.
//
// After the swap no call does new harm, and old harm only moves toward the start of its directory,
// or stays at its position in its file. So the salvage skips whatever is added once it has begun,
// and callers can't make it longer.

part proofs/salvage

import ./blocks { Blocks }
import ./counting
import ./findings { Finding }
import ./free_map { FreeMap, Run }
import ./inodes { Inodes, Node, Owner }
import ./limits { Limits, no_limit }
import ./search { Search }
import ./tables { Tables }

pub type Job =
  | remove_name(Node, Text)
  | adopt(Node)
  // These two give an owner and its block. A move gives the free block to go to as well.
  | put_back(Owner, Size)
  | move(Owner, Size, Run)
  | report(Finding)

// The salvage has been through `done` of an inode's first `length` names or blocks.
data Visit {
  node: Node,
  length: Size,
  done: Size = 0,
  has_put_back: Bool = false,
  has_left_shared: Bool = false,

  // The file's first wrong block that couldn't be put right.
  first_left_wrong: Owner? = none,
}

pub type Salvage {
  // It's waiting for a check's report to end.
  pub readonly is_due: Bool = false,

  // Where orphans go.
  pub readonly directory: Node = inodes.root,

  // The inodes that are still ahead.
  next_inode: Size = 0,
  end_inode: Size = 0,

  // For each of those that has grown, how much of it has to be read.
  limits: Limits,
  visit: Visit? = none,
  pub readonly search: Search = Search(),
}
  claim @next_inode <= @end_inode

// The most reads that the rest of it can take, if the free map has this many words.
pub spec fn Salvage.reads_left(self, volume: Inodes, words: Int) -> Int {
  claim result >= Int(@is_running())

  if not @is_running() { return 0 }
  (if @visit is some(visit) { visit.reads_left() } else { 0 })
    + @reads_between(volume, @next_inode, @end_inode)
    + max(words - @search.passed, 0)
}

pub fn Salvage.new(inode_count: Size) -> Salvage { Salvage { limits: Limits(inode_count) } }

pub fn Salvage.is_running(self) -> Bool { @visit is not none or @next_inode < @end_inode }

pub fn Salvage.request(edit self, directory: Node) {
  @is_due = true
  @directory = directory
}

pub fn Salvage.begin(edit self, volume: Inodes) {
  proved require not @is_running()

  claim @is_running() and not @is_due and not @owes_finding()
  claim every words: Size {
    @reads_left(volume, words)
      <= 3 * volume.all.size + volume.all.sum(inode => inodes.length_of(inode)) + words
  }

  @is_due = false
  @next_inode = 0
  @end_inode = volume.all.size
  @limits.clear()
  @search = Search()
}

// Ends the last phase, or calls it off if it's still due. Freeing what the search has noted could
// take a while, so that's left to the next `begin`.
pub fn Salvage.cancel(edit self) {
  @is_due = false
  @next_inode = @end_inode
  @visit = none
}

// Call this before an inode gains a name or a block.
pub fn Salvage.before_growth(edit self, volume: Inodes, inode: Size) {
  claim @is_as_far_as(old self) and @limits.all().size == (old @limits).all().size
  claim every index, limit in @limits.all() { limit <= (old @limits).all()[index] }
  claim if @next_inode <= inode < @end_inode {
    @limits.all().get(inode) is some(limit) and limit <= volume.length_at(inode) + 1
  }

  if @next_inode <= inode < @end_inode {
    // An append that moves a file's tail has just let go of its last block, so allow for that.
    @limits.lower(inode, volume.length(inode) + 1)
  }
}

// Call this once a word of the free map has changed.
pub fn Salvage.after_word_change(edit self, map: FreeMap, word: Size) {
  if word < @search.passed and @is_running() { @search.look_again(map, word) }
}

// Makes one read, and returns the job that it calls for.
pub fn Salvage.read_next(edit self, volume: Inodes, store: Blocks, live: Tables) -> Job? {
  require @is_running()

  spec words = live.free_map.used.size
  claim @reads_left(volume, words) < (old self).reads_left(volume, words)
  claim @is_due == old @is_due
  claim if result is some(job) { job.is_called_for(volume, store, live) }
  claim if shows_no_harm(volume, store, live) and not (old self).owes_finding() {
    result is none and not @owes_finding()
  }

  job = if @visit is none { @enter(volume, live) } else { @go_on(volume, store, live) }

  spec (next, end) = (old @next_inode, old @end_inode)
  proof takes_no_longer(self, volume, old self, volume, @next_inode, end)
  prove if next < end {
    (old self).reads_between(volume, next, end)
      == 2 + (old self).to_read(volume, next) + (old self).reads_between(volume, next + 1, end)
  } by {
    first_is_apart(old self, volume, next, end)
  }

  // A search that has passed nothing costs the calls nothing.
  if not @is_running() { @search = Search() }
  job
}

fn Salvage.go_on(edit self, volume: Inodes, store: Blocks, live: Tables) -> Job? {
  edit visit = @visit else panic("callers see that it has entered an inode")
  if visit.done < visit.length and volume.has(visit.node) {
    if volume.is_directory(visit.node) { return visit.read_name(volume) }
    return visit.read_block(volume, store, live.free_map, edit @search)
  }

  job: Job? = if visit.has_restored(volume, store) { :report(:restored(visit.node)) } else { none }
  @visit = none
  job
}

fn Salvage.enter(edit self, volume: Inodes, live: Tables) -> Job? {
  proved require @next_inode < @end_inode

  inode = @next_inode
  @next_inode += 1
  length = min(volume.length(inode), @limits.get(inode))
  node = volume.node_at(inode)
  if length > 0 { @visit = Visit { node, length } }
  if volume.all[inode] is :file(_) and live.links[inode] == 0 { :adopt(node) } else { none }
}

// Names are read from last to first, since a removal moves the last one into the gap.
fn Visit.read_name(edit self, volume: Inodes) -> Job? {
  proved require @done < @length

  claim @done > old @done and self == Visit { ..old self, done: @done }
  claim if result is some(job) {
    job is :remove_name(directory, name)
      and volume.has_dead_name(directory.index, name)
      and counting.count(volume, counting.everywhere(), :dead_names) > 0
  }

  @done += 1
  slot = @length - @done
  :directory(directory) = volume.all[@node.index] else panic("callers look the directory up")
  if slot >= directory.entries.size {
    // The directory has shrunk since the salvage entered it.
    @done = @length - directory.entries.size
    return none
  }

  if volume.has(directory.entries.value_at(slot)) { return none }
  proof counting.dead_name_is_counted(volume, inodes.Place { inode: @node.index, slot })
  :remove_name(@node, directory.entries.key_at(slot))
}

// Each owner that finds its block shared moves, so the last one to be reached is the one that
// stays.
fn Visit.read_block(
  edit self,
  volume: Inodes,
  store: Blocks,
  map: FreeMap,
  edit search: Search,
) -> Job? {
  owner = Owner { inode: @node.index, position: @done }
  block = volume.find_block(owner) else {
    // The file has shrunk since the salvage entered it.
    @done = @length
    return none
  }

  is_wrong = is_wrong_now(volume, store, owner)
  if not map.is_shared(block) {
    @pass_mended(is_wrong)
    return if store.originals.has(owner) { :put_back(owner, block) } else { none }
  }

  match search.next(map) {
    // The next read comes back to this block.
    :not_yet => none
    :block(run) => {
      @pass_mended(is_wrong)
      :move(owner, block, run)
    }
    :full => {
      @done += 1
      if is_wrong and @first_left_wrong is none { @first_left_wrong = owner }
      if replace(edit @has_left_shared, true) { none } else { :report(:left(@node, :no_space)) }
    }
  }
}

fn Visit.pass_mended(edit self, was_wrong: Bool) {
  @done += 1
  if was_wrong { @has_put_back = true }
}

// Wrong bytes that were left may have been truncated away since. If the first have, they all have.
fn Visit.has_restored(self, volume: Inodes, store: Blocks) -> Bool {
  @has_put_back
    and volume.has(@node)
    and not (@first_left_wrong is some(owner) and is_wrong_now(volume, store, owner))
}

fn is_wrong_now(volume: Inodes, store: Blocks, owner: Owner) -> Bool {
  volume.all[owner.inode] is :file(file)
    and file.find_block(owner.position) is some(block)
    and store.is_wrong(owner, block, file.size)
}
