// Saves the packs. The whole folder is replaced at once, so that a letter never sits beside an
// earlier run's questionnaire, and a client who's been removed leaves no pack behind.
import codec
import error
import file_trees
import io
import sha256
import system

// The name is relative to the output folder.
pub data Sheet { name: Text, text: Text }

// The folder has something in it that replacing it would lose.
pub data ForeignFile { name: Text }

// Lists each file that a run wrote, with its hash, so that the next run can tell what's its own.
const manifest_name = ".packs"

// File browsers leave these in any folder that they show.
const clutter: List<Text> = [".DS_Store", "Thumbs.db", "desktop.ini"]

pub fn save(folder: Path, sheets: [Sheet]) fails ForeignFile | io.Error | error.Error {
  options = system.TreeOptions {
    max_total_bytes: Size.largest(),
    max_entries: Size.largest(),
    replace_target: true,
  }

  file_trees.save_tree_with(folder, options, tree => {
    var manifest = ""
    for sheet in sheets {
      tree.add_file(sheet.name, add => add(sheet.text))
      manifest.add("{manifest_line(sheet.name, sheet.text)}\n")
    }

    tree.add_file(manifest_name, add => add(manifest))

    // This comes last, when other runs are locked out and the swap is about to happen.
    check_replaceable(folder)
  })
}

fn manifest_line(name: Str, contents: [u8]) -> Text {
  "{codec.hex(sha256.sha256(contents))}  {name}"
}

fn check_replaceable(path: Path) {
  if not io.exists(path) { return }

  folder = io.Folder.open_to_read(path)
  manifest = folder.read_text(manifest_name) catch io.Error { reason: :missing, .. } { "" }
  written = Set.of(manifest.lines().map(line => Text(line)))

  // A pack has no folders in it, so there's no need to look deeper.
  for entry in folder.walk(enter: below => not below.has('/')) {
    name = entry.name
    is_disposable = match entry.stat.kind {
      :folder => not name.has('/')
      :file => name == manifest_name
        or clutter.has(name.split('/').last() else name)
        or (not written.is_empty() and written.has(manifest_line(name, folder.read(name))))
      else => false
    }

    if not is_disposable { fail ForeignFile { name } }
  }
}
