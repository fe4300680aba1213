import system { FakeDisk, FakeEnv }

with Env = FakeEnv {}, Fs, Disk, FileInfo, FileControl = FakeDisk.new()

type Mode = Int where 0 <= it <= 0o777

// Each folder is made in an earlier one, with a file and a link to the corpus, and then has a mode.
fn make_locked_folders(top: Path, top_mode: Mode, below: [(u8, Mode)]) {
  var folders: List<(Path, Mode)> = [(top, top_mode)]
  for number, (parent, mode) in below {
    folder: Path = "{folders[Int(parent) % folders.size].0}/{number}"
    io.make_folders(folder)
    folders.push((folder, mode))
  }

  for (folder, mode) in reverse folders {
    io.save("{folder}/result", "")
    file_details.make_symlink("/tmp/corpus", "{folder}/link")
    file_details.chmod(folder, mode)
  }
}

test "whatever modes the command leaves, its folder is removed and the corpus keeps its own" (
  top_mode: Mode,
  below: List<(u8, Mode)>,
) {
  io.make_folders("/tmp/corpus")
  io.save("/tmp/corpus/a.txt", "a")
  file_details.chmod("/tmp/corpus", 0o555)
  before = file_details.metadata("/tmp/corpus", follow: false)?.mode

  with_scratch_folder(folder => make_locked_folders(folder, top_mode, below.first_items(6)))
  expect io.list_names("/tmp") == ["corpus"] and io.list_names("/tmp/corpus") == ["a.txt"]
  expect file_details.metadata("/tmp/corpus", follow: false)?.mode == before
}

test "a folder that can't even be listed is removed" {
  with_scratch_folder(folder => make_locked_folders(folder, 0, [(0, 0)]))
  expect io.list_names("/tmp") == []
}
