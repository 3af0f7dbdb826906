// deal-diagrams DEAL [--after FILE]... --braille TABLE --out FOLDER [--paper SIZE]
part saving

import cli
import io
import system
import ./booklet
import ./braille
import ./deals { Draft }
import ./drafts { History }
import ./legend
import ./pages { Paper }
import ./source { Mistake }

// Lays out a contract's parties and obligations as SVG pages for raised-line printing.
data Options {
  deal: cli.File,           // the list of parties and obligations
  after: List<cli.File>,    // an earlier draft to compare with: give each of them, oldest first
  braille: cli.File,        // the character-to-braille table
  out: cli.File,            // the folder for the pages, which replace any earlier pages in it
  paper: Paper = :braille,  // the paper's size, where braille is 11.5 by 11 inches
}

Options is cli.Cli {
  deal as "DEAL",
  after as "--after FILE",
  braille as "-b --braille TABLE",
  out as "-o --out FOLDER",
  paper as "--paper"
}

type Failure = bad_input(Text) | read_failed(Text) | write_failed(Text)

fn read_input(file: cli.File) -> Text {
  io.read_text(file.path()) catch e { fail Failure.read_failed(e.unquoted()) }
}

fn blame(file: cli.File, mistake: Mistake) -> Failure {
  place = if mistake.line_number is some(number) { ", line {number}" } else { "" }
  :bad_input("{file.text()}{place}: {mistake.message}")
}

// There's a draft for each file. They're oldest first, and end with the deal.
type Inputs { files: List<cli.File>, drafts: List<Draft>, table: braille.Table }
  claim every draft in @drafts {
    draft.is_numbered_in_order() and deals.give_distinct_names(draft.renamings)
  }

fn Inputs.read(options: Options) -> Inputs {
  files = options.after + [options.deal]
  texts = files.map(file => read_input(file))
  table_text = read_input(options.braille)
  var parsed = List<Draft>()
  for at, text in texts {
    parsed.push(deals.parse(text, is_oldest: at == 0) catch mistake {
      fail blame(files[at], mistake)
    })
  }

  table = braille.Table.parse(table_text) catch mistake { fail blame(options.braille, mistake) }
  Inputs { files, drafts: parsed, table }
}

fn Inputs.history(self) -> History {
  var history = History.new(@drafts[0], @table) catch mistake { fail blame(@files[0], mistake) }
  for at in 1..@drafts.size {
    history = history.after(@drafts[at]) catch mistake { fail blame(@files[at], mistake) }
  }

  history
}

// Reports the newest draft's own missing characters, if it has any. Otherwise they're all in what's
// shown of the draft before it.
fn Inputs.blame_missing(self, missing: booklet.MissingBraille) -> Failure {
  newest = @drafts.size - 1
  own = @table.missing_from(@drafts[newest].wording())
  if own.is_empty() {
    blame(@files[newest - 1], table_lacks(missing.characters))
  } else {
    blame(@files[newest], table_lacks(own))
  }
}

fn table_lacks(characters: [Char]) -> Mistake {
  Mistake { message: "the braille table lacks {braille.describe(characters)}" }
}

fn run(options: Options) {
  claim before save(saved, _) { last booklet.make returned made and identical(made, saved) }
  claim if succeeds { save returned _ }

  inputs = Inputs.read(options)
  history = inputs.history()
  made = booklet.make(history, options.paper) catch e {
    fail match e {
      Mistake(mistake) => blame(options.deal, mistake)
      booklet.MissingBraille(missing) => inputs.blame_missing(missing)
    }
  }

  save(made, options.out)
  Console.print(
    "{legend.printed(made.key)}\nSaved {made.leaves.size} pages in {options.out.text()}."
  )
}

fn report_error(exit_code: u8, message: Str) -> u8 {
  io.report(exit_code, "deal-diagrams: {system.unquoted_line(message)}")
}

fn main() -> u8 {
  options = cli.read<Options>("deal-diagrams") catch e { return cli.report(e) }
  run(options) catch failure {
    return match failure {
      :bad_input(message) => report_error(1, message)
      :read_failed(message) => report_error(2, message)
      :write_failed(message) => report_error(3, message)
    }
  }

  0
}
