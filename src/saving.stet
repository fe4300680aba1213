// Saves a sample, or the corpus in parts, at a destination that the user has named.
import file_trees { TreeWriter }
import ./corpus { Corpus }
import ./destination { Destination }
import ./parts { Part }
import ./reading { each_file, read_documents, read_file }

// Saves just what `copying.write_sample` would write.
pub fn save_sample(corpus: Corpus, members: [Int], to: Destination) {
  require members.is_sorted()

  claim before read_documents(from, index, selection, _) {
    from == corpus.path and corpus.layout == :one_file(index) and selection == :sample(members)
  }

  claim before add_files(from, listed, _, chosen, prefix, _) {
    from == corpus.path
      and chosen == members
      and corpus.layout is :folder(names)
      and listed == names
      and prefix == ""
  }

  match corpus.layout {
    :one_file(index) => to.save_file(output => {
      _ = read_documents(corpus.path, index, :sample(members), output)
    })
    :folder(names) => to.save_folder((edit tree) => {
      add_files(corpus.path, names, corpus.lengths, members, "", edit tree)
    })
  }
}

// Saves a folder that holds the parts.
pub fn save_parts(corpus: Corpus, division: [Part], extension: Str, to: Destination) {
  // Each part is added once, in order, under its own number.
  claim before add_part(source, part, name, _) {
    identical(source, corpus)
      and division.get(add_part.calls.size) == part
      and name == parts.name(add_part.calls.size, division.size, extension)
  }

  claim if succeeds {
    add_part.calls.size == division.size and add_part never failed
  }

  to.save_folder((edit tree) => {
    for index, part in division {
      add_part(corpus, part, parts.name(index, division.size, extension), edit tree)
    }

    // A file that has joined the folder would be in no part.
    if corpus.is_folder() { corpus.check_listing() }
  })
}

fn add_part(corpus: Corpus, part: Part, name: Str, edit tree: TreeWriter) {
  claim before read_documents(from, index, selection, _) {
    from == corpus.path and corpus.layout == :one_file(index) and selection == :part(part)
  }

  claim before add_files(from, listed, _, members, prefix, _) {
    from == corpus.path
      and corpus.layout is :folder(names)
      and listed == names
      and members == range_list(part.start, part.end)
      and prefix == "{name}/"
  }

  claim if succeeds {
    if corpus.is_folder() {
      add_files returned _
    } else {
      TreeWriter.add_file(name: name) returned _
    }
  }

  match corpus.layout {
    :one_file(index) =>
      tree.add_file(name, output => { _ = read_documents(corpus.path, index, :part(part), output) })
    :folder(names) => {
      members = List.filled_by(part.documents(), n => part.start + n)
      add_files(corpus.path, names, corpus.lengths, members, "{name}/", edit tree)
    }
  }
}

// Adds the chosen files to `tree`, with `prefix` before their names.
fn add_files(
  from: Path,
  names: [Text],
  lengths: [Size],
  members: [Int],
  prefix: Str,
  edit tree: TreeWriter,
) {
  // Each of them is added once, and no other is.
  claim if succeeds { TreeWriter.add_file.calls.size == members.size }
  claim before TreeWriter.add_file(_, added, _, _) {
    members.get(TreeWriter.add_file.calls.size) is some(position)
      and names.get(position) is some(name)
      and added == "{prefix}{name}"
  }

  claim before read_file(_, document, _) {
    members.get(TreeWriter.add_file.calls.size) is some(position)
      and names.get(position) == document.name
  }

  each_file(from, names, lengths, members, (source, document) => {
    tree.add_file("{prefix}{document.name}", output => { _ = read_file(source, document, output) })
  })
}
