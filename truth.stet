// What's really wrong with a volume, for claims to compare a report with. None of this is built.

import ./counting { count, everywhere }
import ./findings { Finding }
import ./free_map { word_bits }
import ./inodes { Inodes, Node }
import ./tables { Tables }

// A volume's primary records and its live tables, at one moment.
pub spec data Snapshot { volume: Inodes, tables: Tables }

pub spec fn Snapshot.is_healthy(self) -> Bool {
  @tables.match_records(@volume, everywhere()) and counting.is_unharmed(@volume)
}

pub spec fn Snapshot.names(self, inode: Size) -> Int { count(@volume, everywhere(), :inode(inode)) }

pub spec fn Snapshot.dead_names(self) -> Int { count(@volume, everywhere(), :dead_names) }

pub spec fn Snapshot.owners(self, block: Int) -> Int {
  if 0 <= block <= Size.largest() { count(@volume, everywhere(), :block(block)) } else { 0 }
}

pub spec fn Snapshot.free_blocks(self) -> Int {
  opaque

  map = @tables.free_map
  map.block_count - range_list(0, map.used.size * word_bits).count(block => @owners(block) > 0)
}

pub spec fn Snapshot.has_node(self, node: Node) -> Bool {
  not @volume.is_vacant(node.index) and @volume.generation(node.index) == node.generation
}

// The finding is of something that's wrong, and its numbers are right.
pub spec fn Snapshot.bears_out(self, finding: Finding) -> Bool {
  map = @tables.free_map
  match finding {
    :link_count(node, links) => @has_node(node)
      and links.recorded == @tables.link_count(node.index)
      and links.actual == @names(node.index)
      and links.recorded != links.actual
    :free_blocks(total) => total.recorded == map.free_count
      and total.actual == @free_blocks()
      and total.recorded != total.actual
    :marked_free(run) => every block: Size {
      if run.has(block) { @owners(block) > 0 and not map.marks(block) }
    }
    :leaked(run) => every block: Size {
      if run.has(block) { @owners(block) == 0 and map.marks(block) }
    }
    :shared(run) => every block: Size {
      if run.has(block) { @owners(block) > 1 }
    }
    :orphan(node) => @has_node(node) and @names(node.index) == 0
    :dead_names(names) => names == @dead_names() and names > 0

    // A salvage's own findings have no place in a report.
    :name_removed(_, _) | :adopted(_) | :restored(_) | :left(_, _) => false
  }
}

pub spec fn Snapshot.bears_out_all(self, findings: [Finding]) -> Bool {
  every finding in findings { @bears_out(finding) }
}

// One thing that a report may have to mention, by its inode or its block.
pub type Fault =
  | link_count(Size)
  | orphan(Size)
  | free_blocks
  | dead_names
  | marked_free(Size)
  | leaked(Size)
  | shared(Size)

pub spec fn Snapshot.has(self, fault: Fault) -> Bool {
  map = @tables.free_map
  match fault {
    :link_count(inode) => @tables.link_count(inode) != @names(inode)
    :orphan(inode) => not @volume.is_vacant(inode) and @names(inode) == 0
    :free_blocks => map.free_count != @free_blocks()
    :dead_names => @dead_names() > 0
    :marked_free(block) => @owners(block) > 0 and not map.marks(block)
    :leaked(block) => @owners(block) == 0 and map.marks(block)
    :shared(block) => @owners(block) > 1
  }
}

pub spec fn Fault.times_in(self, findings: [Finding]) -> Int {
  findings.count(finding => @is_told_by(finding))
}

spec fn Fault.is_told_by(self, finding: Finding) -> Bool {
  match finding {
    :link_count(node, _) => self == :link_count(node.index)
    :orphan(node) => self == :orphan(node.index)
    :free_blocks(_) => self is :free_blocks
    :dead_names(_) => self is :dead_names
    :marked_free(run) => self is :marked_free(block) and run.has(block)
    :leaked(run) => self is :leaked(block) and run.has(block)
    :shared(run) => self is :shared(block) and run.has(block)
    :name_removed(_, _) | :adopted(_) | :restored(_) | :left(_, _) => false
  }
}

pub proof fn health_bears_out_nothing(snapshot: Snapshot, finding: Finding) {
  claim if snapshot.is_healthy() { not snapshot.bears_out(finding) }

  if snapshot.is_healthy() { total_is_right(snapshot, snapshot.tables) }
}

pub proof fn total_is_right(snapshot: Snapshot, right: Tables) {
  require right.match_records(snapshot.volume, everywhere())
  require right.free_map.block_count == snapshot.tables.free_map.block_count

  claim right.free_map.free_count == snapshot.free_blocks()

  free_map.total_counts_blocks(right.free_map)
  count_same(
    range_list(0, right.free_map.used.size * word_bits),
    block => right.free_map.owners(block) > 0,
    block => snapshot.owners(block) > 0,
  )
}
