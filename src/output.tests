import system { FakeDisk }
import unix

with Fs, Disk, FileInfo, FileControl = FakeDisk.new(), Process = unix.FakeProcess.new()

fn sheets_for(ids: [Text]) -> List<Sheet> {
  ids.map(id => Sheet { name: "{id}/letter.txt", text: "Dear {id}" })
}

test "a folder that someone made is kept, though it's still empty" {
  io.make_folders("packs/smith")
  expect save("packs", sheets_for(["lee"])) fails ForeignFile { name: "smith" }
  expect io.exists("packs/smith")
}

test "a note in the list of files is kept" {
  save("packs", sheets_for(["lee"]))
  io.append_lines("packs/.packs", "Mailed on the 9th.\n")
  expect save("packs", sheets_for(["lee"])) fails ForeignFile { name: ".packs" }
}

// Names that a run uses, and one that it doesn't.
table Part | text: Str {
  client   | "lee"
  sheet    | "letter.txt"
  manifest | ".packs"
  other    | "scans"
}

type Change = make_folder | make_file | add_line

// Every name in the output folder, with a file's contents.
fn contents() -> List<(Text, List<u8>?)> {
  folder = io.Folder.open_to_read("packs")
  folder.walk(enter: _ => true).map(entry => {
    (entry.name, if entry.stat.kind is :file { folder.read(entry.name) } else { none })
  })
}

test "a run replaces the folder just if nobody has added to it or edited it" {
  io.make_folders("packs")
  if each(false, true) { save("packs", sheets_for(["lee", "kim"])) }

  written = contents()
  parent = "packs/{each(Part.all).text}"
  path = system.any_path(if each(false, true) { "{parent}/{each(Part.all).text}" } else { parent })
  change = each(Change.all)

  // Some changes can't be made, such as a folder inside a file.
  {
    match change {
      :make_folder => io.make_folders(path)
      :make_file => io.save(path, "mine")
      :add_line => io.append_lines(path, "mine\n")
    }
  } catch _ {}

  before = contents()
  if before == written {
    save("packs", sheets_for(["kim"]))
    expect contents().map(entry => entry.0) == [".packs", "kim", "kim/letter.txt"]
  } else {
    expect save("packs", sheets_for(["kim"])) fails
    expect contents() == before
  }
}

// It could be larger than memory. This one has no read permission, so reading it would show.
test "a file that no run wrote is refused without being read" {
  name = each("video", "lee/video")
  save("packs", sheets_for(["lee"]))
  io.Folder.open_to_edit("packs").save(name, "mine", mode: 0o200)
  expect save("packs", sheets_for(["lee"])) fails ForeignFile { name: found } and found == name
}

fn redo(id: Text) { save("packs", sheets_for([id]), id) }

test "one client's pack replaces another's, in a folder that began with no packs" {
  if each(false, true) { io.make_folders("packs") }
  if each(false, true) { save("packs", []) }

  for id in ["lee", "kim", "kim", "lee"] {
    redo(id)
    expect contents().map(entry => entry.0) == [".packs", id, "{id}/letter.txt"]
  }
}

test "one client's pack never replaces the packs for everyone" {
  if each(false, true) { redo("lee") }
  save("packs", sheets_for(["lee", "lee-2"]))
  before = contents()
  expect redo(each("lee", "lee-2", "kim")) fails HoldsEveryone {}
  expect contents() == before
}

test "the pack of a practice's only client can be redone, and is still kept from others" {
  save("packs", [Sheet { name: "lee/questionnaire.txt", text: "Married?" }])
  redo("lee")
  expect redo("kim") fails HoldsEveryone {}
  expect contents().map(entry => entry.0) == [".packs", "lee", "lee/letter.txt"]
}

test "a folder from before there was an --only has the packs for everyone" {
  io.make_folders("packs/lee")
  io.save("packs/lee/letter.txt", "Dear lee")
  io.save("packs/.packs", hash("Dear lee") + "  lee/letter.txt\n")
  expect redo("kim") fails HoldsEveryone {}
  save("packs", sheets_for(["kim"]))
}

test "one client's pack never replaces a file that someone added or edited" {
  name = each("notes.txt", "lee/letter.txt", "lee/scan.pdf", ".packs")
  redo("lee")
  io.append_lines(system.any_path("packs/" + name), "mine\n")
  before = contents()
  expect redo(each("lee", "kim")) fails ForeignFile { name: found } and found == name
  expect contents() == before
}

test "a manifest reads back as it was written" {
  ids = each(List<Text>(), ["lee"], ["lee", "kim"])
  hashes = Map.of(sheets_for(ids), sheet => (sheet.name, hash(sheet.text)))
  manifest = Manifest { owner: each(Owner.all), hashes }
  expect Manifest.parse(manifest.written()) == manifest
}
