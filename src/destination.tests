import system { FakeDisk }
import tasks

with Process = unix.FakeProcess.new(), Fs, Disk, FileInfo, FileControl = FakeDisk.new()

fn make_corpus() {
  io.make_folders("texts/a")
  io.save("texts/a/1.txt", "uno")
}

fn destination_at(name: Setting, kind: Kind) -> Destination { Destination.new(name, kind, "texts") }

// Saves "kept", as the file or in the folder, and calls `meanwhile` when half of that is written.
fn save<E>(to: Destination, kind: Kind, meanwhile: fn() fails E) {
  match kind {
    :file => to.save_file(add => {
      add("ke")
      meanwhile()
      add("pt")
    })
    :folder => to.save_folder((edit tree) => {
      tree.add_file("a", add => add("ke"))
      meanwhile()
      tree.add_file("b", add => add("pt"))
    })
  }
}

fn saved_text(kind: Kind) -> Text {
  match kind {
    :file => io.read_text("out")
    :folder => io.read_text("out/a") + io.read_text("out/b")
  }
}

test "a destination appears only when it's complete" (kind: Kind) {
  make_corpus()
  out = destination_at("out", kind)
  expect io.list_names(".") == ["texts"]

  save(out, kind, () => expect not io.exists("out"))
  expect saved_text(kind) == "kept" and io.list_names(".") == ["out", "texts"]
}

test "a name that's taken is refused, even by an empty folder or a broken link" (kind: Kind) {
  make_corpus()
  io.save("file", "mine")
  io.make_folders("empty")
  file_details.make_symlink("nowhere", "broken")
  expect destination_at(
    each("file", "empty", "empty/", "broken", ".", "texts"),
    kind,
  ) fails Refused { obstacle: :exists, .. }
}

test "a folder that's missing or can't be written is refused" (kind: Kind) {
  make_corpus()
  expect destination_at(each("no/out", "no/."), kind) fails Refused { obstacle: :no_folder, .. }

  file_details.make_folder("locked", 0o555)
  expect destination_at("locked/out", kind) fails io.Error { reason: :denied, .. }
  expect io.list_names("locked") == []
}

test "a place inside the corpus is refused, even by way of a link" (kind: Kind) {
  make_corpus()
  file_details.make_symlink("texts/a", "link")
  name: Setting = each("texts/out", "texts/a/out/", "/here/texts/.out", "link/out", "link/../out")
  expect destination_at(name, kind) fails Refused { obstacle: :inside_corpus, .. }
  expect Destination.new("texts/a/out", kind, "link") fails Refused { obstacle: :inside_corpus, .. }
  expect io.list_names("texts") == ["a"] and io.list_names("texts/a") == ["1.txt"]
}

test "a place beside the corpus isn't inside it" (kind: Kind) {
  make_corpus()
  save(destination_at(each("texts2", "texts/../texts2"), kind), kind, () => {})
  expect io.list_names(".") == ["texts", "texts2"]
}

test "a link that has come to lead into the corpus is refused when it's time to save" (kind: Kind) {
  make_corpus()
  file_details.make_symlink(".", "link")
  out = destination_at("link/out", kind)
  io.remove("link")
  file_details.make_symlink("texts", "link")
  expect save(out, kind, () => {}) fails Refused { obstacle: :inside_corpus, .. }
}

test "only a folder's name may end in a slash" {
  make_corpus()
  expect destination_at("out/", :file) fails io.Error { reason: :missing, .. }
  save(destination_at("out/", :folder), :folder, () => {})
  expect saved_text(:folder) == "kept"
}

test "two names for one place are told from two places" {
  make_corpus()
  file_details.make_symlink(".", "link")
  out = destination_at("out", :file)
  out.check_apart_from(destination_at(each("out2", "/tmp/out"), :folder))
  expect out.check_apart_from(
    destination_at(each("out", "./out/", "link/out"), :folder)
  ) fails Refused { obstacle: :named_twice, .. }
}

test "what turns up meanwhile is never replaced" (kind: Kind, turned_up: Kind) {
  make_corpus()
  expect save(destination_at("out", kind), kind, () => {
    if turned_up is :file { Fs.write_file("out", "mine") } else { io.make_folders("out") }
  }) fails io.Error { reason: :exists, .. }

  expect io.list_names(".") == ["out", "texts"]
  expect if turned_up is :file { io.read_text("out") == "mine" } else { io.list_names("out") == [] }
}

test "a full disk leaves nothing" (kind: Kind) {
  make_corpus()
  expect save(destination_at("out", kind), kind, () => { Fs.free_bytes = 0 }) fails io.Error {
    reason: :full,
    ..,
  }

  expect io.list_names(".") == ["texts"]
}

test "a canceled save leaves nothing" (kind: Kind) {
  make_corpus()
  out = destination_at("out", kind)
  tasks.limit_waits(1s, () => {
    expect save(out, kind, () => _ = tasks.sleep(2s)) fails io.Error { reason: :canceled, .. }
  })

  expect io.list_names(".") == ["texts"]
}

test "after a power cut, a destination is complete or absent" (kind: Kind) {
  make_corpus()
  out = destination_at("out", kind)
  Disk.power_loss_after = each(0..25)
  var is_saved = true
  save(out, kind, () => {}) catch _ { is_saved = false }
  Disk.restart(each(0..4))
  if is_saved or io.exists("out") { expect saved_text(kind) == "kept" }
}
