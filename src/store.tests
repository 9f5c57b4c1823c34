import system { FakeDisk }

with Fs, Disk, FileInfo, FileControl = FakeDisk.new()

// Version n of the data has n + 1 pages, each of which holds n.
fn version_pages(version: Int) -> Map<Int, Page> {
  Map.of_pairs(List.filled_by(version + 1, number => (number, List.filled(1, version))))
}

fn commit_version(version: Int) {
  var store = open("list", :writing)
  store.commit(version_pages(version))
}

// Returns the version that's stored, and expects all of its pages to agree.
fn stored_version() -> Int {
  var store = open("list", :reading)
  version = store.read(0)[0]
  expect store.page_count() == version + 1
  for number in 0..=version { expect store.read(number) == [version] }
  version
}

test "a commit is read back, and leaves no journal" {
  create("list", [0])
  commit_version(2)
  expect stored_version() == 2
  expect io.list_names("list") == ["pages"]
}

test "a list has to be created, and only once" {
  expect open("list", :reading) fails FolderError.has_no_list
  create("list", [0])
  expect create("list", [1]) fails FolderError.has_list
  expect stored_version() == 0
}

test "whatever a folder holds, it has no list just when one can be made there" {
  io.make_folders("list")
  for name in ["pages", "journal", "notes"] {
    if each(false, true) { io.save("list/{name}", page.encode(0, [0])) }
  }

  var has_no_list = false
  _ = open("list", each(Access.all)) catch e { has_no_list = e is FolderError(:has_no_list) }
  if has_no_list { create("list", [0]) } else { expect create("list", [0]) fails :has_list }
}

test "a power cut leaves a whole version, and no older than the last that was committed" {
  create("list", [0])
  Disk.garbles_torn_writes = true
  Disk.power_loss_after = each(0..30)
  var committed = 0
  for version in 1..=2 {
    commit_version(version) catch _ { break }
    committed = version
  }

  Disk.restart(each(0..8))
  expect committed <= stored_version() <= committed + 1
}

test "a commit after a failed one survives a power cut" {
  create("list", [0])
  Disk.failing_changes = [each(0..14)]
  commit_version(2) catch _ {}
  Disk.failing_changes = []
  seen = stored_version()
  expect seen == 0 or seen == 2

  // This changes no page, so whatever the failed commit left has to be carried along.
  var store = open("list", :writing)
  store.commit(Map())
  _ = take store
  Disk.restart(each(0..4))
  expect stored_version() == seen
}

test "what a reader has seen after a failed commit survives a power cut" {
  create("list", [0])
  Disk.failing_changes = [each(0..14)]
  commit_version(2) catch _ {}
  Disk.failing_changes = []
  seen = stored_version()
  Disk.restart(each(0..4))
  expect stored_version() == seen
}

test "a page that is changed, misplaced or missing is damage" {
  create("list", [0])
  commit_version(2)
  good = io.read("list/pages")
  Fs.files["list/pages"] = concat([good[..page_bytes], good[..page_bytes], good[page_bytes + 1..]])
  var store = open("list", :reading)
  expect store.read(1) fails Damaged { what: "page 0 is where page 1 should be" }
  expect store.read(2) fails Damaged { what: "page 2 of list/pages fails its checksum" }
  expect store.read(3) fails Damaged { what: "list/pages ends before page 3" }
}

test "a journal that is cut short is damage" {
  create("list", [0])
  Fs.files["list/journal"] = page.encode(heading_number, [1, 1])
  expect open("list", :reading) fails Damaged { what: "list/journal ends before page 1" }
}

test "a commit stands if only its journal fits on the disk, and the next one finishes it" {
  create("list", [0])
  Fs.free_bytes = 5 * page_bytes
  commit_version(2)
  expect io.exists("list/journal") and stored_version() == 2

  Fs.free_bytes = 100 * page_bytes
  commit_version(3)
  expect not io.exists("list/journal") and stored_version() == 3
}

test "a commit goes to the folder that was opened, even if another has taken its name" {
  create("list", [0])
  var store = open("list", :writing)
  io.rename("list", "archive")
  create("list", [7])

  // There's only room for the journal, so the commit stops there, as it might at a kill.
  Fs.free_bytes = 4 * page_bytes
  store.commit(version_pages(2))
  _ = take store
  var new = open("list", :reading), moved = open("archive", :reading)
  expect new.read(0) == [7] and moved.read(0) == [2]
}

fn files_in(folder: Str) -> List<(Text, List<u8>)> {
  io.list_names("./{folder}").map(name => (name, io.read("./{folder}/{name}")))
}

// Does what `cp -al` does, and returns the copy's files.
fn link_to_backup() -> List<(Text, List<u8>)> {
  io.make_folders("backup")
  for name in io.list_names("list") { file_details.make_hard_link("list/{name}", "backup/{name}") }
  files_in("backup")
}

type Step = open | commit | settle

test "whenever a folder is copied by hard links, no later step changes either folder" {
  create("list", [0])
  if each(false, true) { FileControl.remove_in.answer_next(:failed(:denied)) }
  commit_version(1)

  var copied = List<(Text, List<u8>)>()
  match each(Step.all) {
    :open => {
      copied = link_to_backup()
      expect commit_version(2) fails HardLinked { .. }
    }
    :commit => {
      var store = open("list", :writing)
      copied = link_to_backup()
      expect store.commit(version_pages(2)) fails HardLinked { .. }
    }
    :settle => {
      var store = open("list", :writing)
      store.journal = version_pages(2)
      store.save_journal()
      copied = link_to_backup()
      expect store.settle() fails HardLinked { .. }
    }
  }

  expect files_in("backup") == copied and files_in("list") == copied
}

test "a list that's made in a folder that was never synced survives a power cut" {
  io.make_folders("list", durable: false)
  create("list", [0])
  Disk.restart(each(0..8))
  expect stored_version() == 0
}

test "a note of any length is kept with the journal" {
  note = List.filled_by(each(0, 1, 507, 508, 509, 1018, 1019), at => -at)
  create("list", [0])
  FileControl.remove_in.answer_next(:failed(:denied))
  var first = open("list", :writing)
  first.commit(version_pages(2), note)
  _ = take first
  expect open("list", :reading).note == note and stored_version() == 2
}
