// Saves the packs. The whole folder is replaced at once, so that a letter never sits beside an
// earlier run's questionnaire, and a client who's been removed leaves no pack behind.
import codec
import error
import file_trees
import io
import sha256
import system

// The name is relative to the output folder.
pub data Sheet { name: Text, text: Text }

// The folder has something in it that replacing it would lose.
pub data ForeignFile { name: Text }

// Saving one client's pack would lose others that were written for everyone.
pub data HoldsEveryone {}

// Lists each file that a run wrote, with its hash, so that the next run can tell what's its own.
const manifest_name = ".packs"

// The first line of a manifest that isn't for everyone.
const one_client_mark = "# One client's pack"

type Manifest {
  is_for_everyone: Bool = true,
  hashes: Map<Text, Text> = Map(),  // by the file's name
}

// File browsers leave these in any folder that they show.
const clutter: List<Text> = [".DS_Store", "Thumbs.db", "desktop.ini"]

// `only` is the id of the client that the run was limited to.
pub fn save(folder: Path, sheets: [Sheet], only: Text? = none)
    fails ForeignFile | HoldsEveryone | io.Error | error.Error {
  claim if succeeds and only is some(id) { Manifest.check_redo(_, id) returned _ }

  options = system.TreeOptions {
    max_total_bytes: Size.largest(),
    max_entries: Size.largest(),
    replace_target: true,
  }

  file_trees.save_tree_with(folder, options, tree => {
    // Other runs are locked out by now, so none can write everyone's packs after this look.
    is_for_everyone = if only is some(id) { read_manifest(folder).check_redo(id) } else { true }

    var manifest = if is_for_everyone { "" } else { "{one_client_mark}\n" }
    for sheet in sheets {
      tree.add_file(sheet.name, add => add(sheet.text))
      manifest.add("{hash(sheet.text)}  {sheet.name}\n")
    }

    tree.add_file(manifest_name, add => add(manifest))

    // This comes last, when other runs are locked out. Other programs aren't, so what they save
    // between this check and the swap is lost.
    check_replaceable(folder)
  })
}

fn hash(contents: [u8]) -> Text { codec.hex(sha256.sha256(contents)) }

fn client_of(file_name: Str) -> Text { file_name.cut('/').0 }

// Returns what the last run wrote.
fn read_manifest(path: Path) -> Manifest {
  var manifest = Manifest {}
  if not io.exists(path) { return manifest }

  folder = io.Folder.open_to_read(path)
  text = folder.read_text(manifest_name) catch io.Error { reason: :missing, .. } { "" }
  for index, line in text.lines() {
    if index == 0 and line == one_client_mark {
      manifest.is_for_everyone = false
      continue
    }

    [digits, name] = line.words().list() else fail ForeignFile { name: manifest_name }
    if codec.from_hex(digits)?.size != 32 { fail ForeignFile { name: manifest_name } }
    manifest.hashes[name] = digits
  }

  manifest
}

// Fails unless this client's pack may take the folder's place. Returns whether the folder will
// still be for everyone, as it is when they were the only client.
fn Manifest.check_redo(self, id: Str) -> Bool {
  // No other client's file that was written for everyone is given up, now or by a later run.
  claim every name, _ in @hashes {
    if @is_for_everyone and succeeds { client_of(name) == id and result }
  }

  // The desk can always go on to its next client.
  claim if not @is_for_everyone or @hashes.is_empty() { succeeds and not result }

  if not @is_for_everyone or @hashes.is_empty() { return false }
  if @hashes.any((name, _) => client_of(name) != id) { fail HoldsEveryone {} }
  true
}

fn check_replaceable(path: Path) {
  if not io.exists(path) { return }

  folder = io.Folder.open_to_read(path)
  written = read_manifest(path).hashes
  packs = Set.of(written.map((name, _) => client_of(name)))

  for entry in folder.walk(enter: below => packs.has(below)) {
    name = entry.name
    is_disposable = match entry.stat.kind {
      :folder => packs.has(name)
      :file => name == manifest_name
        or clutter.has(name.split('/').last() else name)
        or (written.get(name) is some(expected) and hash(folder.read(name)) == expected)
      else => false
    }

    if not is_disposable { fail ForeignFile { name } }
  }
}
