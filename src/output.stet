// Saves the packs. The whole folder is replaced at once, so that a letter never sits beside an
// earlier run's questionnaire, and a client who's been removed leaves no pack behind.
import codec
import error
import file_trees
import io
import sha256
import system

// The name is relative to the output folder.
pub data Sheet { name: Text, text: Text }

// The folder has something in it that replacing it would lose.
pub data ForeignFile { name: Text }

// Saving one client's pack would lose others that were written for everyone.
pub data HoldsEveryone {}

// Lists each file that a run wrote, with its hash, so that the next run can tell what's its own.
const manifest_name = ".packs"

// The first line of a manifest that isn't for everyone.
const one_client_mark = "# One client's pack"

// Whose packs a folder is kept for. Those for everyone are never replaced by one client's.
type Owner = everyone | one_client

type Manifest {
  owner: Owner = :everyone,
  hashes: Map<Text, Text> = Map(),  // by the file's name
}

// File browsers leave these in any folder that they show.
const clutter: List<Text> = [".DS_Store", "Thumbs.db", "desktop.ini"]

// `only` is the id of the client that the run was limited to.
pub fn save(folder: Path, sheets: [Sheet], only: Text? = none)
    fails ForeignFile | HoldsEveryone | io.Error | error.Error {
  claim if succeeds and only is some(id) { Manifest.owner_after_redo(_, id) returned _ }

  options = system.TreeOptions {
    max_total_bytes: Size.largest(),
    max_entries: Size.largest(),
    replace_target: true,
  }

  file_trees.save_tree_with(folder, options, tree => {
    // Other runs are locked out by now, so none can write everyone's packs after this look.
    owner: Owner = if only is some(id) {
      read_manifest(folder).owner_after_redo(id)
    } else {
      :everyone
    }

    var manifest = Manifest { owner }
    for sheet in sheets {
      tree.add_file(sheet.name, add => add(sheet.text))
      manifest.hashes[sheet.name] = hash(sheet.text)
    }

    tree.add_file(manifest_name, add => add(manifest.written()))

    // This comes last, when other runs are locked out. Other programs aren't, so what they save
    // between this check and the swap is lost.
    check_replaceable(folder)
  })
}

fn hash(contents: [u8]) -> Text { codec.hex(sha256.sha256(contents)) }

fn client_of(file_name: Str) -> Text { file_name.cut('/').0 }

fn Manifest.written(self) -> Text {
  var text = if @owner is :one_client { "{one_client_mark}\n" } else { "" }
  for name, digits in @hashes { text.add("{digits}  {name}\n") }
  text
}

fn Manifest.parse(text: Str) -> Manifest {
  var manifest = Manifest {}
  for index, line in text.lines() {
    if index == 0 and line == one_client_mark {
      manifest.owner = :one_client
      continue
    }

    [digits, name] = line.words().list() else fail ForeignFile { name: manifest_name }
    if codec.from_hex(digits)?.size != 32 { fail ForeignFile { name: manifest_name } }
    manifest.hashes[name] = digits
  }

  manifest
}

// Returns what the last run wrote.
fn read_manifest(path: Path) -> Manifest {
  if not io.exists(path) { return Manifest {} }

  folder = io.Folder.open_to_read(path)
  text = folder.read_text(manifest_name) catch io.Error { reason: :missing, .. } { "" }
  Manifest.parse(text)
}

// Returns whose the folder will be once this client's pack has taken its place. It stays everyone's
// if they were the only client, and this fails if there were others.
fn Manifest.owner_after_redo(self, id: Str) -> Owner {
  // No other client's file that was written for everyone is given up, now or by a later run.
  claim every name, _ in @hashes {
    if @owner is :everyone and succeeds { client_of(name) == id and result is :everyone }
  }

  // The desk can always go on to its next client.
  claim if @owner is :one_client or @hashes.is_empty() { succeeds and result is :one_client }

  if @owner is :one_client or @hashes.is_empty() { return :one_client }
  if @hashes.any((name, _) => client_of(name) != id) { fail HoldsEveryone {} }
  :everyone
}

fn check_replaceable(path: Path) {
  if not io.exists(path) { return }

  folder = io.Folder.open_to_read(path)
  written = read_manifest(path).hashes
  packs = Set.of(written.map((name, _) => client_of(name)))

  for entry in folder.walk(enter: below => packs.has(below)) {
    name = entry.name
    is_disposable = match entry.stat.kind {
      :folder => packs.has(name)
      :file => name == manifest_name
        or clutter.has(name.split('/').last() else name)
        or (written.get(name) is some(expected) and hash(folder.read(name)) == expected)
      else => false
    }

    if not is_disposable { fail ForeignFile { name } }
  }
}
