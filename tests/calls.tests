// The ordinary calls as data, so that a test can draw them at random or try them all.

import random { Rng }
import ../repair { Damage, Geometry, Node, Refusal, Volume, root }

pub type Call =
  | create_file(Node, Text)
  | create_directory(Node, Text)
  | link(Node, Text, Node)
  | remove(Node, Text)
  | rename(Node, Text, Node, Text)
  | append(Node, List<u8>)
  | truncate(Node, Size)
  | discard(Node)

// It fills up often, and its free map has two whole words and part of a third.
pub const cramped = Geometry { inode_count: 12, block_count: 150, block_size: 2 }

// Makes a call, and returns why it was refused, if it was.
pub fn make(edit volume: Volume, call: Call) -> Refusal? {
  {
    match call {
      :create_file(directory, name) => _ = volume.create_file(directory, name)
      :create_directory(directory, name) => _ = volume.create_directory(directory, name)
      :link(directory, name, file) => volume.link(directory, name, file)
      :remove(directory, name) => volume.remove(directory, name)
      :rename(from, name, to, new_name) => volume.rename(from, name, to, new_name)
      :append(file, bytes) => volume.append(file, bytes)
      :truncate(file, size) => volume.truncate(file, size)
      :discard(file) => volume.discard(file)
    }
  } catch refusal {
    return refusal
  }

  none
}

// Returns what the root leads to: the directories, and then the files, once for each name.
pub fn walk(volume: Volume) -> (List<Node>, List<Node>) {
  var directories: List<Node> = [root], files = List<Node>(), at = 0
  while at < directories.size {
    for (_, node) in volume.list(directories[at]) {
      if not volume.exists(node) { continue }
      if volume.is_directory(node) { directories.push(node) } else { files.push(node) }
    }

    at += 1
  }

  (directories, files)
}

// Returns the directories, the files and every kind of node. The files include orphans, and the
// last list also has nodes that are gone.
pub fn nodes(volume: Volume) -> (List<Node>, List<Node>, List<Node>) {
  var directories = List<Node>(), files = List<Node>(), gone = List<Node>()
  for index, inode in volume.inodes.all {
    node = volume.inodes.node_at(index)
    if node.generation > 0 { gone.push(Node { index, generation: node.generation - 1 }) }
    match inode {
      :vacant => gone.push(node)
      :file(_) => files.push(node)
      :directory(_) => directories.push(node)
    }
  }

  (directories, files, directories + files + gone)
}

// Returns a file's blocks in order.
pub fn blocks_of(volume: Volume, file: Node) -> List<Int> {
  extents = volume.inodes.file(file).extents
  runs = List.filled_by(extents.size(), slot => extents.at(slot).run)
  runs.flat_map(run => List.filled_by(run.count, n => n + run.first))
}

// There are few names, so that calls often collide. One node in 16 may be gone or of the wrong
// kind.
pub fn random_call(edit rng: Rng, volume: Volume) -> Call {
  (directories, files, all) = nodes(volume)
  here = pick(edit rng, directories, all)
  there = pick(edit rng, directories, all)
  file = pick(edit rng, files, all)
  name = "n{rng.below(4)}"
  size = rng.below(if rng.chance(0.2) { 160 } else { 8 })
  match rng.below(15) {
    0..=1 => :create_file(here, name)
    2 => :create_directory(here, name)
    3 => :link(here, name, file)
    4..=6 => :remove(here, name)
    7..=9 => :rename(here, name, there, "n{rng.below(4)}")
    10..=12 => :append(file, rng.bytes(size))
    13 => :truncate(file, size)
    else => :discard(file)
  }
}

pub fn random_damage(edit rng: Rng, volume: Volume) -> Damage {
  (directories, files, _) = nodes(volume)
  block_count = volume.tables.free_map.block_count
  match rng.below(9) {
    0..=3 => :link_count(pick(edit rng, files, directories), u32(rng.below(4)))
    4..=7 if block_count > 0 => :flip_block(u32(rng.below(block_count)))
    else => :free_blocks(rng.below(2 * block_count + 2))
  }
}

// Returns a volume that has had some use, and as many faults along the way as `fault_rate` brings.
pub fn used_volume(edit rng: Rng, fault_rate: F64) -> Volume {
  var volume = Volume(cramped)
  for _ in 0..80 { act(edit rng, edit volume, fault_rate) }
  volume
}

pub fn act(edit rng: Rng, edit volume: Volume, fault_rate: F64) {
  if rng.chance(fault_rate) { volume.damage(random_damage(edit rng, volume)) }
  _ = make(edit volume, random_call(edit rng, volume))
}

fn pick(edit rng: Rng, usual: [Node], others: [Node]) -> Node {
  rng.choice(if rng.chance(1.0 / 16.0) { others } else { usual }) else root
}
