// What a canceled scan has left in the shadow tables. Emptying those would hold up the tills, so
// canceling just declares every entry a leftover. Each is swept away when a record that bears on it
// is next scanned or changed.
//
// That gets them all by the next swap, with no extra reads. An entry that isn't empty was counted
// from some record, and either that record has changed since, or the next scan comes to it.

part proofs/leftovers

import ./counting { Region, count, everywhere }
import ./free_map { word_bits }
import ./inodes { Inodes, Record }
import ./tables { Change, Tables }

pub type Leftovers {
  // This is true from a scan's being canceled until the next swap.
  pub readonly may_exist: Bool = false,

  // How many scans have been canceled, and how many had been when each link count and each word of
  // the free map was last swept.
  cancels: Int = 0,
  links_swept: List<Int>,
  words_swept: List<Int>,
}
  claim every swept in @links_swept { swept <= @cancels }
  claim every swept in @words_swept { swept <= @cancels }

pub fn Leftovers.new(shadow: Tables) -> Leftovers {
  Leftovers {
    links_swept: List.filled(shadow.links.size, 0),
    words_swept: List.filled(shadow.free_map.used.size, 0),
  }
}

pub fn Leftovers.has_link(self, inode: Size) -> Bool {
  @may_exist and @links_swept[inode] != @cancels
}

pub fn Leftovers.has_word(self, word: Size) -> Bool {
  @may_exist and @words_swept[word] != @cancels
}

// Makes a leftover of all that's in the shadow tables.
pub fn Leftovers.declare(edit self) {
  claim (every inode: Size { @include_link(inode) }) and every block: Size { @include_block(block) }

  @may_exist = true
  @cancels += 1
}

// Call this once a scan has covered everything, and so has swept each leftover that wasn't empty.
pub fn Leftovers.forget(edit self) { @may_exist = false }

// Empties the entry that a record counts toward, if that's a leftover.
pub fn Leftovers.sweep(edit self, edit shadow: Tables, record: Record) {
  claim @are_swept_from(shadow, old self, old shadow) and not @include(record)
  claim @may_exist or (identical(self, old self) and identical(shadow, old shadow))

  match record {
    :name(inode) => if @has_link(inode) {
      shadow.links[inode] = 0
      @links_swept[inode] = @cancels
    }
    :dead_name => {}
    :run(run) => if @has_word(run.word()) {
      shadow.free_map.clear_word(run.word())
      @words_swept[run.word()] = @cancels
    }
  }
}
