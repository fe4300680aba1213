// A new file or folder that the user has asked for. It appears complete or not at all, and never
// replaces anything.
import error
import file_changes
import file_details
import file_trees { TreeWriter }
import io
import system { Setting }
import unix

pub type Kind = file | folder

pub type Destination {
  pub readonly name: Setting,  // as the user wrote it
  corpus: Text,                // the corpus's real path
}

pub table Obstacle | message: LogLine {
  exists           | "already exists"
  no_folder        | "is in a folder that doesn't exist"
  inside_corpus    | "is inside the corpus"
  named_twice      | "can't hold both the sample and the parts"
}

pub data Refused { name: Text, obstacle: Obstacle }

Refused is Shown {
  fn text(self) -> LogLine { "{@name} {@obstacle.message}" }
}

type Rehearsed {}

// Fails if a `kind` can't be saved there. The surest way to tell is to begin saving one.
pub fn Destination.new(name: Setting, kind: Kind, corpus: Path) -> Destination {
  destination = Destination { name, corpus: io.real_path(corpus) }
  {
    match kind {
      :file => destination.save_file(_ => fail Rehearsed {})
      :folder => destination.save_folder((edit _) => fail Rehearsed {})
    }
  } catch Rehearsed {} {}

  destination
}

pub fn Destination.check_apart_from(self, other: Destination) {
  if @location() == other.location() { fail @refusal(:named_twice) }
}

// Creates a file of the bytes that `fill` adds.
pub fn Destination.save_file<E>(self, fill: fn(fn([u8]) fails io.Error) fails E | io.Error) {
  claim never uses files except [
    files.read,
    FileInfo.open_parent,
    file_details.with_parent,
    file_changes.save_many,
    file_changes.SaveBatch.stage,
    fill,
  ]
  claim before file_details.with_parent(path, _) { path == @path() }
  claim before file_changes.SaveBatch.stage(_, _, _, options, _) {
    Destination.check_place returned _ and options.overwrite == :nothing
  }

  @check_place()
  options = file_changes.SaveOptions { mode: 0o666, overwrite: :nothing }

  // Only a batch can take a file a piece at a time, and also refuse to replace one.
  file_details.with_parent(@path(), (folder, name) => {
    file_changes.save_many((edit batch) => batch.stage(folder, name, options, fill))
  })
}

// The corpus's own names and sizes are the only limits.
const tree_options = system.TreeOptions {
  max_total_bytes: Size.largest(),
  max_entries: Size.largest(),
  max_name_bytes: Size.largest(),
  max_depth: Size.largest(),
  allow_control_chars: true,
  mode: 0o666,
}

// Creates a folder of the files that `fill` adds.
pub fn Destination.save_folder<E>(self, fill: fn(edit TreeWriter) fails E | error.Error) {
  claim never uses files except [files.read, FileInfo.open_parent, file_trees.save_tree_with, fill]
  claim before file_trees.save_tree_with(path, options, _) {
    Destination.check_place returned _
      and path == @path()
      and not (options.replace_target or options.allow_empty_target)
  }

  @check_place()
  file_trees.save_tree_with(@path(), tree_options, fill) catch error.Error(cause) {
    fail io.error(@path(), system.fs_error_of(cause) else :other)
  }
}

// This is done for each save, since the runs take long, and a link may change meanwhile.
fn Destination.check_place(self) {
  if io.stat_no_follow(@path()) is not none { fail @refusal(:exists) }
  if @location().starts_with(with_slash(@corpus)) { fail @refusal(:inside_corpus) }
}

// The absolute path that it will have, with no links.
fn Destination.location(self) -> Text {
  path = @path()
  last = system.decode_file_name((path.name() else fail @refusal(:no_folder)).bytes)
  folder = match FileInfo.open_parent(path, :read) {
    :ok(folder) => folder
    :failed(:missing) => fail @refusal(:no_folder)
    :failed(reason) => fail io.error(path, reason)
  }

  match FileInfo.real_path_of(folder) {
    :ok(parent) => with_slash(parent) + last
    :failed(reason) => fail io.error(path, reason)
  }
}

fn Destination.path(self) -> Path { "{@name}" }

fn with_slash(folder: Str) -> Text { "{folder.trim_suffix("/")}/" }

fn Destination.refusal(self, obstacle: Obstacle) -> Refused {
  Refused { name: "{@name}", obstacle }
}
