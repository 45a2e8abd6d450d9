// Saves the packs. The whole folder is replaced at once, so that a letter never sits beside an
// earlier run's questionnaire, and a client who's been removed leaves no pack behind.
import codec
import error
import file_trees
import io
import sha256
import system

// The name is relative to the output folder.
pub data Sheet { name: Text, text: Text }

// The folder has something in it that replacing it would lose.
pub data ForeignFile { name: Text }

// Lists each file that a run wrote, with its hash, so that the next run can tell what's its own.
const manifest_name = ".packs"

// File browsers leave these in any folder that they show.
const clutter: List<Text> = [".DS_Store", "Thumbs.db", "desktop.ini"]

pub fn save(folder: Path, sheets: [Sheet]) fails ForeignFile | io.Error | error.Error {
  options = system.TreeOptions {
    max_total_bytes: Size.largest(),
    max_entries: Size.largest(),
    replace_target: true,
  }

  file_trees.save_tree_with(folder, options, tree => {
    var manifest = ""
    for sheet in sheets {
      tree.add_file(sheet.name, add => add(sheet.text))
      manifest.add("{hash(sheet.text)}  {sheet.name}\n")
    }

    tree.add_file(manifest_name, add => add(manifest))

    // This comes last, when other runs are locked out. Other programs aren't, so what they save
    // between this check and the swap is lost.
    check_replaceable(folder)
  })
}

fn hash(contents: [u8]) -> Text { codec.hex(sha256.sha256(contents)) }

// Returns the hash of each file that the last run wrote, by its name.
fn read_manifest(folder: io.Folder) -> Map<Text, Text> {
  manifest = folder.read_text(manifest_name) catch io.Error { reason: :missing, .. } { "" }
  var written = Map<Text, Text>()
  for line in manifest.lines() {
    [digits, name] = line.words().list() else fail ForeignFile { name: manifest_name }
    if codec.from_hex(digits)?.size != 32 { fail ForeignFile { name: manifest_name } }
    written[name] = digits
  }

  written
}

fn check_replaceable(path: Path) {
  if not io.exists(path) { return }

  folder = io.Folder.open_to_read(path)
  written = read_manifest(folder)
  packs = Set.of(written.map((name, _) => Text(name.cut('/').0)))

  for entry in folder.walk(enter: below => packs.has(below)) {
    name = entry.name
    is_disposable = match entry.stat.kind {
      :folder => packs.has(name)
      :file => name == manifest_name
        or clutter.has(name.split('/').last() else name)
        or (written.get(name) is some(expected) and hash(folder.read(name)) == expected)
      else => false
    }

    if not is_disposable { fail ForeignFile { name } }
  }
}
