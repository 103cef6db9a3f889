// The bytes in the volume's blocks. A check never touches them.

import ./inodes { File }

pub type Blocks { block_size: Size, bytes: List<u8> } where block_size >= 1

pub fn Blocks.new(block_count: Size, block_size: Size) -> Blocks {
  Blocks { block_size, bytes: List.filled(block_count * block_size, u8(0)) }
}

pub fn Blocks.needed_for(self, size: Size) -> Size { size.ceil_div(@block_size) }

pub fn Blocks.read(self, file: File) -> List<u8> {
  var contents = List<u8>()
  contents.reserve(file.size)
  for run in file.runs {
    whole = @bytes[@block_size * run.first..@block_size * run.end()]
    contents.extend(whole.first_items(file.size - contents.size))
  }

  contents
}

// Returns the bytes that come after a file's whole blocks, given its last block and its size.
pub fn Blocks.read_tail(self, block: Size, size: Size) -> List<u8> {
  @bytes[@block_size * block..].first_items(size % @block_size)
}

// Writes the last bytes of a file that has already grown to hold them. It works backward, so that
// it visits only the runs that it writes to.
pub fn Blocks.write_end(edit self, file: File, bytes: [u8]) {
  var left = bytes.size, unused = @needed_for(file.size) * @block_size - file.size
  for run in reverse file.runs {
    if left == 0 { break }
    end = @block_size * run.end() - unused
    count = min(left, end - @block_size * run.first)
    @bytes[end - count..end].copy_from(bytes[left - count..left])
    left -= count
    unused = 0
  }
}
