// A receipt store develops faults, and is repaired while its tills go on writing.

import repair { Geometry, Node, Volume, root }

// Writes a receipt under a temporary name and then moves it into place, as a careful till would.
fn file_receipt(edit volume: Volume, inbox: Node, day: Node, number: Int) {
  draft = volume.create_file(inbox, "draft")
  volume.append(draft, "receipt {number}: KES {number * 50}")
  volume.rename(inbox, "draft", day, "{number}")
}

fn main() {
  var volume = Volume(Geometry { inode_count: 1000, block_count: 4000, block_size: 16 })
  inbox = volume.create_directory(root, "inbox")
  day = volume.create_directory(root, "2027-01-07")
  for number in 1..=100 { file_receipt(edit volume, inbox, day, number) }

  // Left alone, the first fault would lose receipt 7 when either of its names was removed, and the
  // second would let a later receipt overwrite part of receipt 3.
  disputed = volume.lookup(day, "7")
  volume.link(root, "disputed", disputed)
  volume.damage(:link_count(disputed, 1))
  volume.damage(:flip_block(4))
  volume.damage(:flip_block(3999))

  var steps = 0
  volume.start_check()
  while volume.is_checking() {
    for finding in volume.step(32).findings { Console.print("{finding}") }
    steps += 1
    file_receipt(edit volume, inbox, day, 100 + steps)
  }

  Console.print("checked in {steps} steps, with a new receipt after each")
  volume.remove(root, "disputed")
  Console.print(volume.read(disputed).utf8_lossy())
}
