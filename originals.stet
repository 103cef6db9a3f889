// For each owner that has been written over, what its block would hold if it hadn't been.

import ./inodes { Owner }

// `bytes` has a block for each of `owners`, in their order, and then the room that others have
// left.
pub type Originals {
  block_size: Size,
  pub readonly owners: Set<Owner> = Set(),
  bytes: List<u8> = [],
}
  claim @block_size * @owners.size <= @bytes.size

pub fn Originals.new(block_size: Size) -> Originals { Originals { block_size } }

pub fn Originals.is_empty(self) -> Bool { @owners.is_empty() }

pub fn Originals.has(self, owner: Owner) -> Bool { @owners.has(owner) }

pub fn Originals.get(self, owner: Owner) -> [u8]? { @bytes[try @start_of(owner)..][..@block_size] }

pub fn Originals.put(edit self, owner: Owner, block: [u8]) {
  require block.size == @block_size

  @owners.add(owner)
  @bytes.grow_to(@block_size * @owners.size, 0)
  @write(owner, 0, block)
}

// Does nothing for an owner that has no original.
pub fn Originals.write(edit self, owner: Owner, at: Size, bytes: [u8]) {
  require at + bytes.size <= @block_size

  start = @start_of(owner) else return
  @bytes[start + at..][..bytes.size].copy_from(bytes)
}

// The last original moves into the gap, and its room is kept for the next.
pub fn Originals.remove(edit self, owner: Owner) {
  // The runtime saves up freed memory, and then gives it back to the system all at once. That would
  // hold up one of a salvage's steps for a time that grows with the harm.
  claim never frees

  start = @start_of(owner) else return
  @owners.swap_remove(owner)
  @bytes.copy_items(@block_size * @owners.size, start, @block_size)
}

fn Originals.start_of(self, owner: Owner) -> Int? { @block_size * try @owners.position(owner) }
