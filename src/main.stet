// deal-diagrams DEAL [--after FILE]... --braille TABLE --out FOLDER [--paper SIZE]
import cli
import file_details
import file_trees
import io
import system
import ./booklet { Booklet, Leaf }
import ./braille
import ./deals { Draft }
import ./drafts { History }
import ./legend
import ./pages { Paper }
import ./source { Mistake }
import ./svg

// Lays out a contract's parties and obligations as SVG pages for raised-line printing.
data Options {
  deal: cli.File,           // the list of parties and obligations
  after: List<cli.File>,    // an earlier draft to compare with: give each of them, oldest first
  braille: cli.File,        // the character-to-braille table
  out: cli.File,            // the folder for the pages, which replace any earlier pages in it
  paper: Paper = :braille,  // the paper's size, where braille is 11.5 by 11 inches
}

Options is cli.Cli {
  deal as "DEAL",
  after as "--after FILE",
  braille as "-b --braille TABLE",
  out as "-o --out FOLDER",
  paper as "--paper"
}

type Failure = bad_input(Text) | read_failed(Text) | write_failed(Text)

fn read_input(file: cli.File) -> Text {
  io.read_text(file.path()) catch e { fail Failure.read_failed(e.unquoted()) }
}

fn blame(file: cli.File, mistake: Mistake) -> Failure {
  place = if mistake.line_number is some(number) { ", line {number}" } else { "" }
  :bad_input("{file.text()}{place}: {mistake.message}")
}

// The whole folder is swapped for a new one, so it never holds part of a set, or two drafts' pages.
fn save(made: Booklet, folder: cli.File) {
  claim if succeeds {
    every leaf in made.leaves { add_page(_, leaf) returned _ }
  }

  other = first_other_file(folder.path()) catch e { fail Failure.write_failed(e.unquoted()) }
  if other is some(name) {
    fail Failure.write_failed(
      "{folder.text()} holds {name}, which isn't a page, so it wasn't replaced"
    )
  }

  risk = risk_to_access(folder.path()) catch e { fail Failure.write_failed(e.unquoted()) }
  if risk is some(found) {
    fail Failure.write_failed("{folder.text()} {found.reason}, so it wasn't replaced")
  }

  options = system.TreeOptions {
    max_total_bytes: Size.largest(),
    mode: 0o666,
    replace_target: true,
  }

  file_trees.save_tree_with(folder.path(), options, (edit tree) => {
    for leaf in made.leaves { add_page(edit tree, leaf) }
  }) catch e {
    fail Failure.write_failed("{folder.text()}: {e}")
  }
}

// Returns the name of something in the folder that isn't one of our pages. A name isn't enough to
// tell, since other programs save a sheet-1.svg too.
fn first_other_file(folder: Path) -> Text? {
  entries = io.list(folder) catch io.Error { reason: :missing, .. } { [] }
  for entry in entries {
    is_page = entry.stat.kind is :file
      and booklet.is_page_name(entry.name)
      and svg.is_page(io.read("{folder}/{entry.name}"))
    if not is_page { return entry.name }
  }

  none
}

table AccessRisk | reason: Str {
  loses_list     | "has an access control list, which saving can't keep"
  gains_list     | "would take on the access control list of the folder above it"
}

// Linux keeps a folder's own list, and the one that it passes on to what's made in it, under these.
const own_list = "system.posix_acl_access"
const passed_on_list = "system.posix_acl_default"

// Returns why a new folder in this one's place might let in somebody new. The swap itself gives no
// more than the old mode does, but it knows nothing of lists.
fn risk_to_access(folder: Path) -> AccessRisk? {
  details = try file_details.metadata(folder, follow: true)
  opened = io.Folder.open_to_read(folder)
  if has_list(opened, own_list) or has_list(opened, passed_on_list) { return :loses_list }

  // A list gives nobody more than the group's part of the mode.
  if (details.mode & 0o070) == 0 { return none }
  above = io.Folder.open_to_read("{folder}/..")
  if has_list(above, passed_on_list) { :gains_list } else { none }
}

fn has_list(folder: io.Folder, name: Str) -> Bool {
  names = file_details.attributes(folder) catch io.Error { reason: :unsupported, .. } { [] }
  names.any(attribute => attribute == name.bytes)
}

fn add_page(edit tree: file_trees.TreeWriter, leaf: Leaf) {
  claim if succeeds { file_trees.TreeWriter.add_file(_, leaf.file_name) returned _ }

  tree.add_file(leaf.file_name, fill: add => add(svg.render(leaf.page)))
}

// Returns the history of the drafts, which are oldest first and end with the deal.
fn read_drafts(files: [cli.File], table_file: cli.File) -> History {
  texts = files.map(file => read_input(file))
  table_text = read_input(table_file)
  var parsed = List<Draft>()
  for at, text in texts {
    parsed.push(deals.parse(text, is_oldest: at == 0) catch mistake {
      fail blame(files[at], mistake)
    })
  }

  table = braille.Table.parse(table_text) catch mistake { fail blame(table_file, mistake) }
  var history = History.new(parsed[0], table) catch mistake { fail blame(files[0], mistake) }
  for at in 1..files.size {
    history = history.after(parsed[at]) catch mistake { fail blame(files[at], mistake) }
  }

  // All of the deal is shown. So if it passes, any other character is from the draft before it.
  if files.size > 1 {
    newest = files.size - 1
    check_characters(parsed[newest].wording(), table, files[newest])
    check_characters(history.deal().wording(), table, files[newest - 1])
  }

  history
}

fn check_characters(wording: Str, table: braille.Table, file: cli.File) {
  booklet.check_characters(wording, table) catch mistake { fail blame(file, mistake) }
}

fn run(options: Options) {
  claim before save(saved, _) { last booklet.make returned made and identical(made, saved) }
  claim if succeeds { save returned _ }

  history = read_drafts(options.after + [options.deal], options.braille)
  made = booklet.make(history, options.paper) catch mistake { fail blame(options.deal, mistake) }
  save(made, options.out)
  Console.print(
    "{legend.printed(made.key)}\nSaved {made.leaves.size} pages in {options.out.text()}."
  )
}

fn report_error(exit_code: u8, message: Str) -> u8 {
  io.report(exit_code, "deal-diagrams: {system.unquoted_line(message)}")
}

fn main() -> u8 {
  options = cli.read<Options>("deal-diagrams") catch e { return cli.report(e) }
  run(options) catch failure {
    return match failure {
      :bad_input(message) => report_error(1, message)
      :read_failed(message) => report_error(2, message)
      :write_failed(message) => report_error(3, message)
    }
  }

  0
}
