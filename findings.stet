// What a check can report. Each finding describes the volume at the moment of the swap, except for
// those of a salvage's last phase, which say what it has just done.

import ./free_map { Run }
import ./inodes { Node, Refusal }

pub data Mismatch { recorded: Int, actual: Int }

pub type Finding
  // These are wrong records, which have been corrected by the time that they're reported.
  =
    | link_count(Node, Mismatch)
    | free_blocks(Mismatch)
    | marked_free(Run)
    | leaked(Run)
    // These are harm that wrong records have done, which no table can undo.
    | orphan(Node)
    | shared(Run)
    | dead_names(Int)
    // These are what a salvage did about that harm.
    | name_removed(Node, Text)
    | adopted(Node)
    | restored(Node)
    | left(Node, Refusal)

// A finding that isn't corrected is reported by every check, until someone deals with it.
pub fn Finding.is_corrected(self) -> Bool {
  match self {
    :link_count(_, _) | :free_blocks(_) | :marked_free(_) | :leaked(_) => true
    :name_removed(_, _) | :adopted(_) | :restored(_) => true
    :orphan(_) | :shared(_) | :dead_names(_) | :left(_, _) => false
  }
}

internal spec fn Finding.is_of_salvage(self) -> Bool {
  self is :name_removed(_, _) | :adopted(_) | :restored(_) | :left(_, _)
}

pub Finding is Shown {
  fn text(self) -> Text {
    match self {
      :link_count(node, count) => "{node}: link count was {count.recorded}, now {count.actual}"
      :free_blocks(total) => "free total: was {total.recorded}, now {total.actual}"
      :marked_free(run) => "{describe(run)}: in use but marked free, now marked used"
      :leaked(run) => "{describe(run)}: unused but marked used, now free"
      :orphan(node) => "{node}: has no name, so link it or discard it"
      :shared(run) => "{describe(run)}: given out more than once, so data was overwritten"
      :dead_names(count) => "{count.with_noun("name", "names")} left behind by a freed file"
      :name_removed(directory, name) => "{directory}: removed the dead name {quoted(name)}"
      :adopted(file) => "{file}: had no name, and now has one"
      :restored(file) => "{file}: its overwritten bytes were put back"

      // This refusal is about the directory, but its own text would seem to be about the file.
      :left(file, :gone) =>
        "{file}: not salvaged: it still exists, but the directory for orphans was removed"
      :left(file, refusal) => "{file}: not salvaged: {refusal}"
    }
  }
}

fn describe(run: Run) -> Text {
  if run.count == 1 { "block {run.first}" } else { "blocks {run.first} to {run.end() - 1}" }
}

// A name can be any text, and mustn't be able to end its quotes or its line.
fn quoted(name: Str) -> Text {
  var text = `"`
  for char in name.chars {
    match char {
      '"' => text.add(`\"`)
      '\\' => text.add(`\\`)
      '\n' => text.add(`\n`)
      '\r' => text.add(`\r`)
      '\t' => text.add(`\t`)
      '\u{0}'..='\u{1f}' | '\u{7f}'..='\u{9f}' | '\u{2028}' | '\u{2029}' =>
        text.add("\\u{Int(char).hex(4)}")
      else => text.push_char(char)
    }
  }

  text + `"`
}
