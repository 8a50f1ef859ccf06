// The files that the player names.
import io
import printf
import system

const max_file_bytes = 100_000

pub table FileProblem | reason: Str {
  unreadable          | "it can't be read."
  exists              | "it exists already."
  unwritable          | "it can't be written."
}

pub fn read(name: Str) -> List<u8> {
  read_ordinary_file(path_to(name)) catch _ { fail FileProblem.unreadable }
}

// A pipe or a device could keep the game waiting forever, or swallow the player's next commands.
fn read_ordinary_file(path: Path) -> List<u8> {
  file = io.open(path)
  if file.stat().kind != :file { fail file.error(:not_file) }
  file.read_all(max_file_bytes)
}

pub fn write_new(name: Str, text: Str) {
  // The wait is for another program that's saving under the same name.
  io.save_new(path_to(name), text, wait: 1s) catch e {
    fail if e.reason is :exists { FileProblem.exists } else { FileProblem.unwritable }
  }
}

// The player may name any file, as they could in their shell.
fn path_to(name: Str) -> Path { system.any_path(name) }

// The name as it was typed, less anything that a terminal would obey.
pub fn shown_name(name: Str) -> Text {
  name.split('\t').map(part => printf.replace_control_chars(part)).join("\t")
}
