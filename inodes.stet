// The volume's primary records: its files and directories. The link counts and the free map can
// both be worked out from these, so a check trusts them and only reads them.

part proofs/inodes

import ./counting { Region, Subject, count }
import ./extents { Extent, File }
import ./free_map { Run }

// Refers to a file or a directory of one volume. Once that's gone it refers to nothing, even if
// its inode has been used again.
pub type Node { internal index: Size, internal generation: Int }

pub Node is Equal

pub Node is Shown {
  fn text(self) -> Text { "inode {@index}" }
}

pub const root = Node { index: 0, generation: 0 }

// An entry's position in `entries` is its slot. Removing one moves the last entry into the gap.
pub data Directory { parent: Node, entries: Map<Text, Node> = Map() }

pub type Inode = vacant | file(File) | directory(Box<Directory>)

// What one slot of an inode means for the tables. A name is given by the inode that it leads to.
pub type Record = name(Size) | dead_name | run(Run)

pub data Place { inode: Size, slot: Size }

// A position in a file, which has one block. A file that was given one block twice is two owners.
pub data Owner { inode: Size, position: Size }

// A name was removed from `gap`, and the one at `last` moved there, unless that's the same place.
pub data Removal { gap: Place, removed: Record, last: Place, moved: Record }

pub type Refusal =
  | gone
  | not_a_file
  | not_a_directory
  | no_such_name
  | name_taken
  | not_empty
  | into_itself
  | still_linked
  | no_inodes
  | no_space
  | past_end
  | check_running
  | overwritten

pub Refusal is Shown {
  fn text(self) -> Text {
    match self {
      :gone => "the file or directory no longer exists"
      :not_a_file => "that is a directory, not a file"
      :not_a_directory => "that is a file, not a directory"
      :no_such_name => "the directory has no such name"
      :name_taken => "the directory already has that name"
      :not_empty => "the directory isn't empty"
      :into_itself => "a directory can't be moved into itself"
      :still_linked => "the file's link count isn't 0"
      :no_inodes => "the volume has no inodes left"
      :no_space => "the volume has too few free blocks"
      :past_end => "the file is shorter than that"
      :check_running => "a check is already running"
      :overwritten => "some of the file's bytes were overwritten"
    }
  }
}

pub type Inodes {
  pub readonly capacity: Size,

  // This grows as inodes are first used, and never shrinks.
  pub readonly all: List<Inode>,

  // How often each inode has been freed. A scan looks one up for every name, so they're kept close
  // together.
  generations: List<Int>,
  vacant: List<Size>,
}
  claim 1 <= @all.size <= @capacity and @generations.size == @all.size and @all[0] is :directory(_)
  claim every index in @vacant { index < @all.size and @all[index] is :vacant }
  claim every j in 0..@vacant.size {
    every i in 0..j { @vacant[i] != @vacant[j] }
  }
  // No name leads to the root or to a vacant inode, and a dead name can't come back to life.
  claim every inode in 0..@all.size {
    every slot: Size {
      if entry_in(@all[inode], slot) is some(node) {
        0 < node.index < @all.size
          and node.generation + Int(@all[node.index] is :vacant) <= @generations[node.index]
      }
    }
  }
  claim every method except [add_entry, push_run, replace_block] { @has_not_grown(old self) }
  claim every method except [add_entry, push_run] { @is_no_longer(old self) }
  claim every method except [allocate, free, push_run, pop_run, replace_block, set_size] {
    @has_same_files(old self)
  }

spec fn entry_in(inode: Inode, slot: Int) -> Node? {
  :directory(directory) = inode else return none
  if 0 <= slot < directory.entries.size { directory.entries.entry_list()[slot].value } else { none }
}

pub spec fn slots_in(inode: Inode) -> Int {
  match inode {
    :vacant => 0
    :file(file) => file.extents.size()
    :directory(directory) => directory.entries.size
  }
}

pub spec fn Inodes.slots(self, inode: Int) -> Int {
  claim 0 <= result <= 1 << 48

  if 0 <= inode < @all.size { slots_in(@all[inode]) } else { 0 }
}

// How many names or blocks an inode has.
pub spec fn length_of(inode: Inode) -> Int {
  claim result >= 0

  if inode is :file(file) { file.block_count() } else { slots_in(inode) }
}

pub spec fn Inodes.length_at(self, inode: Int) -> Int {
  claim result >= 0

  if 0 <= inode < @all.size { length_of(@all[inode]) } else { 0 }
}

pub spec fn Inodes.record_at(self, inode: Int, slot: Int) -> Record? {
  claim (result is not none) == (0 <= slot < @slots(inode))

  if not 0 <= slot < @slots(inode) { return none }
  if @all[inode] is :file(file) { return :run(file.extents.all()[slot].run) }
  node = try entry_in(@all[inode], slot)
  if @generations.get(node.index) == node.generation { :name(node.index) } else { :dead_name }
}

pub spec fn Inodes.named(self, inode: Size, name: Str) -> Node? {
  if inode < @all.size and @all[inode] is :directory(directory) {
    directory.entries.get(name)
  } else {
    none
  }
}

pub spec fn Inodes.has_dead_name(self, directory: Size, name: Str) -> Bool {
  @named(directory, name) is some(node) and not @has(node)
}

// Each name that led to something still leads to it.
pub spec fn Inodes.keeps_live_names(self, before: Inodes) -> Bool {
  every inode: Size {
    every name: Text {
      if before.named(inode, name) is some(node) and before.has(node) {
        @named(inode, name) == node
      }
    }
  }
}

pub spec fn Inodes.has_same_names(self, before: Inodes) -> Bool {
  every inode: Size {
    every name: Text { @named(inode, name) == before.named(inode, name) }
  }
}

pub spec fn Inodes.has_same_names_but(self, before: Inodes, directory: Size, changed: Str) -> Bool {
  every inode: Size {
    every name: Text {
      (inode == directory and name == changed) or @named(inode, name) == before.named(inode, name)
    }
  }
}

pub spec fn Inodes.is_vacant(self, inode: Size) -> Bool {
  inode >= @all.size or @all[inode] is :vacant
}

pub spec fn Inodes.has_directory(self, inode: Size) -> Bool {
  inode < @all.size and @all[inode] is :directory(_)
}

pub spec fn Inodes.generation(self, inode: Size) -> Int { @generations.get(inode) else 0 }

// An inode holds the same file or directory as it did, or is still vacant.
pub spec fn Inodes.has_same_node(self, before: Inodes, inode: Size) -> Bool {
  @generation(inode) == before.generation(inode)
    and @is_vacant(inode) == before.is_vacant(inode)
    and @has_directory(inode) == before.has_directory(inode)
}

pub spec fn Inodes.has_same_nodes(self, before: Inodes) -> Bool {
  @all.size == before.all.size and every inode: Size { @has_same_node(before, inode) }
}

pub spec fn Inodes.has_not_grown(self, before: Inodes) -> Bool {
  every inode: Size { @slots(inode) <= before.slots(inode) }
}

pub spec fn Inodes.grew_only_at(self, before: Inodes, grown: Size) -> Bool {
  every inode: Size {
    inode == grown
      or (@slots(inode) <= before.slots(inode) and @length_at(inode) <= before.length_at(inode))
  }
}

pub spec fn Inodes.is_no_longer(self, before: Inodes) -> Bool {
  every inode: Size { @length_at(inode) <= before.length_at(inode) }
}

pub spec fn Inodes.has_same_counts(self, before: Inodes) -> Bool {
  every region: Region {
    every subject: Subject {
      count(self, region, subject) == count(before, region, subject)
    }
  }
}

pub fn Inodes.new(capacity: Size) -> Inodes {
  require capacity >= 1

  claim result.all.size == 1 and result.capacity == capacity
  claim every subject: Subject {
    count(result, counting.everywhere(), subject) == Int(subject == :inode(0))
  }

  top: Inode = :directory(Box.of(Directory { parent: root }))
  Inodes { capacity, all: [top], generations: [0], vacant: [] }
}

// A node from a copy of this volume can match the generation of an inode that's vacant here.
pub fn Inodes.has(self, node: Node) -> Bool {
  @is_current(node) and @all[node.index] is not :vacant
}

fn Inodes.is_current(self, node: Node) -> Bool { @generations.get(node.index) == node.generation }

pub fn Inodes.node_at(self, index: Size) -> Node { Node { index, generation: @generations[index] } }

pub fn Inodes.is_directory(self, node: Node) -> Bool {
  @has(node) and @all[node.index] is :directory(_)
}

pub fn Inodes.slot_count(self, inode: Size) -> Size {
  claim result == @slots(inode)

  match @all[inode] {
    :vacant => 0
    :file(file) => file.extents.size()
    :directory(directory) => directory.entries.size
  }
}

// Returns how many names a directory has, or how many blocks a file has.
pub fn Inodes.length(self, inode: Size) -> Size {
  claim result == @length_at(inode)

  match @all[inode] {
    :vacant => 0
    :file(file) => file.block_count()
    :directory(directory) => directory.entries.size
  }
}

pub fn Inodes.record(self, place: Place) -> Record? {
  claim result == @record_at(place.inode, place.slot)

  match @all[place.inode] {
    :vacant => none
    :file(file) => :run(try file.extents.get(place.slot)?.run)
    :directory(directory) => {
      if place.slot >= directory.entries.size { return none }
      @name_of(directory.entries.value_at(place.slot))
    }
  }
}

// Returns an owner's block, unless it has let go of it.
pub fn Inodes.find_block(self, owner: Owner) -> Size? {
  claim result == @block_of(owner)

  :file(file) = @all[owner.inode] else return none
  file.find_block(owner.position)
}

pub fn Inodes.name_of(self, node: Node) -> Record {
  if @is_current(node) { :name(node.index) } else { :dead_name }
}

pub fn Inodes.file(self, node: Node) -> read File fails Refusal {
  if not @has(node) { fail Refusal.gone }
  :file(file) = @all[node.index] else fail Refusal.not_a_file
  file
}

pub fn Inodes.directory(self, node: Node) -> read Directory fails Refusal {
  if not @has(node) { fail Refusal.gone }
  :directory(directory) = @all[node.index] else fail Refusal.not_a_directory
  directory.value
}

// Says whether a directory is `ancestor` or lies anywhere below it.
pub fn Inodes.is_within(self, directory: Node, ancestor: Node) -> Bool fails Refusal {
  var at = directory
  while at != ancestor and at != root { at = @directory(at).parent }
  at == ancestor
}

pub fn Inodes.allocate(edit self, take inode: Inode) -> Node {
  proved require inode is not :vacant and slots_in(inode) == 0

  claim if fails { identical(self, old self) }
  claim if succeeds {
    (old self).is_vacant(result.index)
      and @has(result)
      and @has_same_files_but(old self, result.index)
      and @has_same_counts(old self)
      and every other: Size { other == result.index or @has_same_node(old self, other) }
  }

  var index = @all.size
  if @vacant.pop() is some(reused) {
    index = reused
    @all[index] = inode
  } else {
    if @all.size >= @capacity { fail Refusal.no_inodes }
    @all.push(inode)
    @generations.push(0)
  }

  prove every region: Region {
    every subject: Subject {
      count(self, region, subject) == count(old self, region, subject)
    }
  } by {
    counting.records_are_same(old self, self, region, subject)
  }

  @node_at(index)
}

pub fn Inodes.free(edit self, node: Node) {
  require @has(node)
  proved require node.index != 0 and @slots(node.index) == 0

  claim @all.size == old @all.size and @is_vacant(node.index) and @has_same_names(old self)
  claim @has_same_files_but(old self, node.index)
  claim every other: Size { other == node.index or @has_same_node(old self, other) }
  claim every region: Region {
    every subject: Subject {
      count(self, region, subject)
        == counting.count_once_freed(old self, node.index, region, subject)
    }
  } by {
    counting.names_die(old self, self, node.index, region, subject)
  }

  @all[node.index] = :vacant
  @generations[node.index] += 1
  @vacant.push(node.index)
}

// Returns where the new name is.
pub fn Inodes.add_entry(edit self, inode: Size, name: Str, node: Node) -> Place {
  proved require node.index != 0 and @has(node)

  claim @grew_only_at(old self, inode) and @keeps_live_names(old self)
  claim @has_same_nodes(old self)
  claim every region: Region {
    every subject: Subject {
      count(self, region, subject)
        == count(old self, region, subject) + region.weight(result, :name(node.index), subject)
    }
  } by {
    counting.records_differ(old self, self, result, result, region, subject)
  }

  :directory(directory) = edit @all[inode] else panic("callers look the directory up")
  if directory.value.entries.put(name, node) is not none {
    panic("callers see that the name is unused")
  }

  Place { inode, slot: directory.entries.size - 1 }
}

pub fn Inodes.remove_entry(edit self, inode: Size, name: Str) -> Removal {
  claim @has_same_names_but(old self, inode, name)
  claim result.removed is not :run(_) and result.moved is not :run(_)
  claim if result.removed is :name(named) { not @is_vacant(named) }
  claim @has_same_nodes(old self)
  claim every region: Region {
    every subject: Subject {
      count(self, region, subject)
        == count(old self, region, subject)
          - region.weight(result.gap, result.removed, subject)
          - region.weight(result.last, result.moved, subject)
          + region.weight(result.gap, result.moved, subject)
    }
  } by {
    counting.records_differ(old self, self, result.gap, result.last, region, subject)
  }

  :directory(directory) = edit @all[inode] else panic("callers look the directory up")
  edit entries = directory.value.entries
  gap = Place { inode, slot: entries.position(name) else panic("callers look the name up") }
  last = Place { inode, slot: entries.size - 1 }
  (node, last_node) = (entries.value_at(gap.slot), entries.value_at(last.slot))
  entries.swap_remove(name)
  Removal { gap, removed: @name_of(node), last, moved: @name_of(last_node) }
}

pub fn Inodes.set_parent(edit self, inode: Size, parent: Node) {
  claim @has_same_nodes(old self) and @has_same_counts(old self)

  :directory(directory) = edit @all[inode] else panic("callers look the directory up")
  directory.value.parent = parent
  prove every region: Region {
    every subject: Subject {
      count(self, region, subject) == count(old self, region, subject)
    }
  } by {
    counting.records_are_same(old self, self, region, subject)
  }
}

// Adds blocks at the end of a file, and returns where they are.
pub fn Inodes.push_run(edit self, inode: Size, run: Run) -> Place {
  claim @has_same_files_but(old self, inode) and result.inode == inode
  claim @file_at(inode).extends((old self).file_at(inode), run)
  claim @grew_only_at(old self, inode)
  claim @has_same_nodes(old self)
  claim every region: Region {
    every subject: Subject {
      count(self, region, subject)
        == count(old self, region, subject) + region.weight(result, :run(run), subject)
    }
  } by {
    counting.records_differ(old self, self, result, result, region, subject)
  }

  :file(file) = edit @all[inode] else panic("callers look the file up")
  file.push_run(run)
  Place { inode, slot: file.extents.size() - 1 }
}

// Takes at most `limit` blocks off a file's last run, and returns them with where they were.
pub fn Inodes.pop_run(edit self, inode: Size, limit: Size) -> (Place, Extent) {
  claim @has_same_files_but(old self, inode) and result.0.inode == inode
  claim (old self).file_at(inode).extends(@file_at(inode), result.1.run)
  claim result.1.start == @file_at(inode).block_count()
  claim @has_same_names(old self)
  claim @has_same_nodes(old self)
  claim every region: Region {
    every subject: Subject {
      count(self, region, subject)
        == count(old self, region, subject) - region.weight(result.0, :run(result.1.run), subject)
    }
  } by {
    counting.records_differ(old self, self, result.0, result.0, region, subject)
  }

  :file(file) = edit @all[inode] else panic("callers look the file up")
  place = Place { inode, slot: file.extents.size() - 1 }
  (place, file.pop_run(limit))
}

// Gives an owner another block. Returns how many extents that shifted along its file's list.
pub fn Inodes.replace_block(edit self, owner: Owner, run: Run) -> Int {
  spec inode = owner.inode
  claim @has_same_files_but(old self, inode)
    and @has_same_nodes(old self)
    and @has_same_names(old self)
  claim @file_at(inode).has_replaced((old self).file_at(inode), owner.position, run.first)
  claim every subject: Subject {
    count(self, counting.everywhere(), subject)
      == count(old self, counting.everywhere(), subject)
        + counting.weight(:run(run), subject)
        - Int(subject is :block(block) and (old self).block_of(owner) == block)
  } by {
    counting.files_differ(old self, self, inode, subject)
  }

  :file(file) = edit @all[owner.inode] else panic("callers look the file up")
  file.replace_block(owner.position, run)
}

pub fn Inodes.set_size(edit self, inode: Size, size: Size) {
  claim @has_same_files_but(old self, inode)
  claim @file_at(inode).size == size
    and @file_at(inode).extents == (old self).file_at(inode).extents
  claim @has_same_nodes(old self) and @has_same_counts(old self)

  :file(file) = edit @all[inode] else panic("callers look the file up")
  file.set_size(size)
  prove every region: Region {
    every subject: Subject {
      count(self, region, subject) == count(old self, region, subject)
    }
  } by {
    counting.records_are_same(old self, self, region, subject)
  }
}
