// Saves the pages, unless replacing the folder would lose a file or let in somebody new. It's a
// part of main, since that's the only module that may use files.
part of main

import file_details
import file_trees
import ./booklet { Booklet, Leaf }
import ./svg

// The whole folder is swapped for a new one, so it never holds part of a set, or two drafts' pages.
fn save(made: Booklet, folder: cli.File) {
  claim if succeeds {
    every leaf in made.leaves { add_page(_, leaf) returned _ }
  }

  refusal = refusal_for(folder.path()) catch e { fail Failure.write_failed(e.unquoted()) }
  if refusal is some(found) {
    fail Failure.write_failed("{folder.text()} {found.reason()}, so it wasn't replaced")
  }

  options = system.TreeOptions {
    max_total_bytes: Size.largest(),
    mode: 0o666,
    replace_target: true,
  }

  file_trees.save_tree_with(folder.path(), options, (edit tree) => {
    for leaf in made.leaves { add_page(edit tree, leaf) }
  }) catch e {
    fail Failure.write_failed("{folder.text()}: {e}")
  }
}

fn add_page(edit tree: file_trees.TreeWriter, leaf: Leaf) {
  claim if succeeds { file_trees.TreeWriter.add_file(_, leaf.file_name) returned _ }

  tree.add_file(leaf.file_name, fill: add => add(svg.render(leaf.page)))
}

type Refusal = holds_other_file(Text) | loses_list | gains_list

fn Refusal.reason(self) -> Text {
  match self {
    :holds_other_file(name) => "holds {name}, which isn't a page"
    :loses_list => "has an access control list, which saving can't keep"
    :gains_list => "would take on the access control list of the folder above it"
  }
}

// Returns why the folder has to be left alone, or none if it may be replaced.
fn refusal_for(folder: Path) -> Refusal? {
  if first_other_file(folder) is some(name) { return :holds_other_file(name) }
  risk_to_access(folder)
}

// Returns the name of something in the folder that isn't one of our pages. A name isn't enough to
// tell, since other programs save a sheet-1.svg too.
fn first_other_file(folder: Path) -> Text? {
  entries = io.list(folder) catch io.Error { reason: :missing, .. } { [] }
  for entry in entries {
    is_page = entry.stat.kind is :file
      and booklet.is_page_name(entry.name)
      and svg.is_page(io.read("{folder}/{entry.name}"))
    if not is_page { return entry.name }
  }

  none
}

// Linux keeps a folder's own list, and the one that it passes on to what's made in it, under these.
const own_list = "system.posix_acl_access"
const passed_on_list = "system.posix_acl_default"

// Returns why a new folder in this one's place might let in somebody new. The swap itself gives no
// more than the old mode does, but it knows nothing of lists.
fn risk_to_access(folder: Path) -> Refusal? {
  // A folder that isn't there yet has no rights to keep, so it takes what the one above passes on.
  details = file_details.metadata(folder, follow: true) else return none
  opened = io.Folder.open_to_read(folder)
  if has_list(opened, own_list) or has_list(opened, passed_on_list) { return :loses_list }

  // A list gives nobody more than the group's part of the mode.
  if (details.mode & 0o070) == 0 { return none }
  above = io.Folder.open_to_read("{folder}/..")
  if has_list(above, passed_on_list) { :gains_list } else { none }
}

fn has_list(folder: io.Folder, name: Str) -> Bool {
  names = file_details.attributes(folder) catch io.Error { reason: :unsupported, .. } { [] }
  names.any(attribute => attribute == name.bytes)
}
