// Compares the volume with a plain model, which has no tables and works everything out from names.

import random
import ../repair { Node, Refusal, Volume, root }
import ./calls { Call, cramped }

data Name { directory: Node, name: Text, node: Node }
data Model { names: List<Name> = [], contents: Map<Node, List<u8>> = Map() }

fn Model.find(self, directory: Node, name: Str) -> Node? {
  @names.first_where(each => each.directory == directory and each.name == name)?.node
}

fn Model.is_file(self, node: Node) -> Bool { @contents.has(node) }

fn Model.exists(self, node: Node) -> Bool { node == root or @names.any(each => each.node == node) }

fn Model.require_file(self, node: Node) {
  if not @exists(node) { fail Refusal.gone }
  if not @is_file(node) { fail Refusal.not_a_file }
}

fn Model.require_directory(self, node: Node) {
  if not @exists(node) { fail Refusal.gone }
  if @is_file(node) { fail Refusal.not_a_directory }
}

fn Model.is_within(self, node: Node, ancestor: Node) -> Bool {
  node == ancestor or @names.any(each => each.node == node and @is_within(each.directory, ancestor))
}

fn Model.free_blocks(self) -> Int {
  cramped.block_count - @contents.values().sum(bytes => bytes.size.ceil_div(cramped.block_size))
}

fn Model.add(edit self, directory: Node, name: Str, node: Node) {
  @require_directory(directory)
  if @find(directory, name) is not none { fail Refusal.name_taken }
  @names.push(Name { directory, name, node })
  if Set.of(@names.map(each => each.node)).size >= cramped.inode_count { fail Refusal.no_inodes }
}

fn Model.take_name(edit self, directory: Node, name: Str) -> Node {
  @require_directory(directory)
  node = @find(directory, name) else fail Refusal.no_such_name
  @names.retain(each => each.directory != directory or each.name != name)
  node
}

fn Model.remove(edit self, directory: Node, name: Str) {
  node = @take_name(directory, name)
  if @names.any(each => each.directory == node) { fail Refusal.not_empty }
  if not @names.any(each => each.node == node) { @contents.swap_remove(node) }
}

fn Model.rename(edit self, from: Node, name: Str, to: Node, new_name: Str) {
  @require_directory(from)
  node = @find(from, name) else fail Refusal.no_such_name
  @require_directory(to)
  if @is_within(to, node) { fail Refusal.into_itself }
  if @find(to, new_name) is some(other) {
    if other == node { return }
    if @is_file(node) and not @is_file(other) { fail Refusal.not_a_file }
    if @is_file(other) and not @is_file(node) { fail Refusal.not_a_directory }
    @remove(to, new_name)
  }

  @add(to, new_name, @take_name(from, name))
}

// Returns the model after a call. `created` is the node that the call makes, if it makes one.
fn after(take model: Model, call: Call, created: Node) -> Model {
  match call {
    :create_file(directory, name) => {
      model.add(directory, name, created)
      model.contents[created] = []
    }
    :create_directory(directory, name) => model.add(directory, name, created)
    :link(directory, name, file) => {
      model.require_file(file)
      model.add(directory, name, file)
    }
    :remove(directory, name) => model.remove(directory, name)
    :rename(from, name, to, new_name) => model.rename(from, name, to, new_name)
    :append(file, bytes) => {
      model.require_file(file)
      model.contents[file].extend(bytes)
      if model.free_blocks() < 0 { fail Refusal.no_space }
    }
    :truncate(file, size) => {
      model.require_file(file)
      if size > model.contents[file].size { fail Refusal.past_end }
      model.contents[file].truncate(size)
    }

    // The model has no faults, so it has no orphans.
    :discard(file) => {
      model.require_file(file)
      fail Refusal.still_linked
    }
  }

  model
}

// Returns the node that the model hasn't seen yet, or if there's none, one that no volume has.
fn newest(volume: Volume, model: Model) -> Node {
  (directories, files) = calls.walk(volume)
  fresh = (directories[1..] + files).first_where(node => not model.names.any(n => n.node == node))
  fresh else Node { index: cramped.inode_count, generation: 0 }
}

test "the volume agrees with a plain list of names" (seed: u64) {
  var rng = random.new(seed), volume = Volume(cramped), model = Model {}
  for _ in 0..300 {
    call = calls.random_call(edit rng, volume)
    refusal = calls.make(edit volume, call)
    var expected: Refusal? = none
    model = after(model, call, newest(volume, model)) catch reason {
      expected = reason
      model
    }

    expect refusal == expected
    expect volume.free_blocks() == model.free_blocks() and volume.link_count(root) == 1
    expect calls.walk(volume).0.sum(directory => volume.list(directory).size) == model.names.size
    for file, bytes in model.contents { expect volume.read(file) == bytes }
    for each in model.names {
      expect volume.lookup(each.directory, each.name) == each.node
      expect volume.link_count(each.node) == model.names.count(other => other.node == each.node)
    }
  }
}
