// deal-diagrams DEAL [--after FILE]... --braille TABLE --out FOLDER [--paper SIZE]
part saving

import cli
import io
import system
import ./booklet
import ./braille
import ./deals { Draft }
import ./drafts { History }
import ./legend
import ./pages { Paper }
import ./source { Mistake }

// Lays out a contract's parties and obligations as SVG pages for raised-line printing.
data Options {
  deal: cli.File,           // the list of parties and obligations
  after: List<cli.File>,    // an earlier draft to compare with: give each of them, oldest first
  braille: cli.File,        // the character-to-braille table
  out: cli.File,            // the folder for the pages, which replace any earlier pages in it
  paper: Paper = :braille,  // the paper's size, where braille is 11.5 by 11 inches
}

Options is cli.Cli {
  deal as "DEAL",
  after as "--after FILE",
  braille as "-b --braille TABLE",
  out as "-o --out FOLDER",
  paper as "--paper"
}

type Failure = bad_input(Text) | read_failed(Text) | write_failed(Text)

fn read_input(file: cli.File) -> Text {
  io.read_text(file.path()) catch e { fail Failure.read_failed(e.unquoted()) }
}

fn blame(file: cli.File, mistake: Mistake) -> Failure {
  place = if mistake.line_number is some(number) { ", line {number}" } else { "" }
  :bad_input("{file.text()}{place}: {mistake.message}")
}

// Returns the history of the drafts, which are oldest first and end with the deal.
fn read_drafts(files: [cli.File], table_file: cli.File) -> History {
  texts = files.map(file => read_input(file))
  table_text = read_input(table_file)
  var parsed = List<Draft>()
  for at, text in texts {
    parsed.push(deals.parse(text, is_oldest: at == 0) catch mistake {
      fail blame(files[at], mistake)
    })
  }

  table = braille.Table.parse(table_text) catch mistake { fail blame(table_file, mistake) }
  var history = History.new(parsed[0], table) catch mistake { fail blame(files[0], mistake) }
  for at in 1..files.size {
    history = history.after(parsed[at]) catch mistake { fail blame(files[at], mistake) }
  }

  // All of the deal is shown. So if it passes, any other character is from the draft before it.
  if files.size > 1 {
    newest = files.size - 1
    check_characters(parsed[newest].wording(), table, files[newest])
    check_characters(history.deal().wording(), table, files[newest - 1])
  }

  history
}

fn check_characters(wording: Str, table: braille.Table, file: cli.File) {
  booklet.check_characters(wording, table) catch mistake { fail blame(file, mistake) }
}

fn run(options: Options) {
  claim before save(saved, _) { last booklet.make returned made and identical(made, saved) }
  claim if succeeds { save returned _ }

  history = read_drafts(options.after + [options.deal], options.braille)
  made = booklet.make(history, options.paper) catch mistake { fail blame(options.deal, mistake) }
  save(made, options.out)
  Console.print(
    "{legend.printed(made.key)}\nSaved {made.leaves.size} pages in {options.out.text()}."
  )
}

fn report_error(exit_code: u8, message: Str) -> u8 {
  io.report(exit_code, "deal-diagrams: {system.unquoted_line(message)}")
}

fn main() -> u8 {
  options = cli.read<Options>("deal-diagrams") catch e { return cli.report(e) }
  run(options) catch failure {
    return match failure {
      :bad_input(message) => report_error(1, message)
      :read_failed(message) => report_error(2, message)
      :write_failed(message) => report_error(3, message)
    }
  }

  0
}
