import system { FakeDisk }
import unix

with Fs, Disk, FileInfo, FileControl = FakeDisk.new(), Process = unix.FakeProcess.new()

fn sheets_for(ids: [Text]) -> List<Sheet> {
  ids.map(id => Sheet { name: "{id}/letter.txt", text: "Dear {id}" })
}

test "a folder that someone made is kept, though it's still empty" {
  io.make_folders("packs/smith")
  expect save("packs", sheets_for(["lee"])) fails ForeignFile { name: "smith" }
  expect io.exists("packs/smith")
}

test "a note in the list of files is kept" {
  save("packs", sheets_for(["lee"]))
  io.append_lines("packs/.packs", "Mailed on the 9th.\n")
  expect save("packs", sheets_for(["lee"])) fails ForeignFile { name: ".packs" }
}
