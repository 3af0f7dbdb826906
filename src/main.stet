// deal-diagrams DEAL --braille TABLE --out FOLDER [--paper SIZE]
import cli
import file_trees
import io
import system
import ./booklet { Booklet, Leaf }
import ./braille
import ./deals
import ./legend
import ./pages { Paper }
import ./source { Mistake }
import ./svg

// Lays out a contract's parties and obligations as SVG pages for raised-line printing.
data Options {
  deal: cli.File,           // the list of parties and obligations
  braille: cli.File,        // the character-to-braille table
  out: cli.File,            // the folder for the pages, which replace any earlier pages in it
  paper: Paper = :braille,  // the paper's size, where braille is 11.5 by 11 inches
}

Options is cli.Cli {
  deal as "DEAL", braille as "-b --braille TABLE", out as "-o --out FOLDER", paper as "--paper"
}

type Failure = bad_input(Text) | read_failed(Text) | write_failed(Text)

fn read_input(file: cli.File) -> Text {
  io.read_text(file.path()) catch e { fail Failure.read_failed(e.unquoted()) }
}

fn blame(file: cli.File, mistake: Mistake) -> Failure {
  place = if mistake.line_number is some(number) { ", line {number}" } else { "" }
  :bad_input("{file.text()}{place}: {mistake.message}")
}

// The whole folder is swapped for a new one, so it never holds part of a set, or two drafts' pages.
fn save(made: Booklet, folder: cli.File) {
  claim if succeeds {
    every leaf in made.leaves { add_page(_, leaf) returned _ }
  }

  other = first_other_file(folder.path()) catch e { fail Failure.write_failed(e.unquoted()) }
  if other is some(name) {
    fail Failure.write_failed(
      "{folder.text()} holds {name}, which isn't a page, so it wasn't replaced"
    )
  }

  options = system.TreeOptions {
    max_total_bytes: Size.largest(),
    mode: 0o666,
    replace_target: true,
  }

  file_trees.save_tree_with(folder.path(), options, (edit tree) => {
    for leaf in made.leaves { add_page(edit tree, leaf) }
  }) catch e {
    fail Failure.write_failed("{folder.text()}: {e}")
  }
}

// Returns the name of something in the folder that isn't one of our pages. A name isn't enough to
// tell, since other programs save a sheet-1.svg too.
fn first_other_file(folder: Path) -> Text? {
  entries = io.list(folder) catch io.Error { reason: :missing, .. } { [] }
  for entry in entries {
    is_page = entry.stat.kind is :file
      and booklet.is_page_name(entry.name)
      and svg.is_page(io.read("{folder}/{entry.name}"))
    if not is_page { return entry.name }
  }

  none
}

fn add_page(edit tree: file_trees.TreeWriter, leaf: Leaf) {
  claim if succeeds { file_trees.TreeWriter.add_file(_, leaf.file_name) returned _ }

  tree.add_file(leaf.file_name, fill: add => add(svg.render(leaf.page)))
}

fn run(options: Options) {
  claim before save(saved, _) { last booklet.make returned made and identical(made, saved) }
  claim if succeeds { save returned _ }

  deal_text = read_input(options.deal)
  table_text = read_input(options.braille)
  deal = deals.parse(deal_text) catch mistake { fail blame(options.deal, mistake) }
  table = braille.Table.parse(table_text) catch mistake { fail blame(options.braille, mistake) }
  made = booklet.make(deal, table, options.paper) catch mistake {
    fail blame(options.deal, mistake)
  }

  save(made, options.out)
  Console.print(
    "{legend.printed(made.key)}\nSaved {made.leaves.size} pages in {options.out.text()}."
  )
}

fn report_error(exit_code: u8, message: Str) -> u8 {
  io.report(exit_code, "deal-diagrams: {system.unquoted_line(message)}")
}

fn main() -> u8 {
  options = cli.read<Options>("deal-diagrams") catch e { return cli.report(e) }
  run(options) catch failure {
    return match failure {
      :bad_input(message) => report_error(1, message)
      :read_failed(message) => report_error(2, message)
      :write_failed(message) => report_error(3, message)
    }
  }

  0
}
