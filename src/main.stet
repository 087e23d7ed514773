// The command line, and all reading and printing.
import cli
import cores
import io
import system
import ./cards
import ./flavor { Level, Tea }
import ./load { Loaded }
import ./page { Page }
import ./pantry { Pantry }
import ./pursuit { MaxKinds }
import ./recipe { Batch }
import ./report { Order }
import ./search { Finder }
import ./sheet { Sheet }
import ./trial
import ./weighing { BatchUnits }

// Suggests how to approximate a discontinued tea with a few stocked leaves.
data Options {
  kinds: MaxKinds = 5,     // the most kinds of leaf in a recipe
  batch: Batch = 100,      // the weight of a batch, in grams
  tolerance: Level = 0.5,  // list the notes that are off by more than this
  command: Command,
}

type Command =
  | find(stock: cli.File, favorites: cli.File)  // print a recipe for each favorite
  | trial(Trial)  // try the search on 4,000 made-up teas and 1,000 lost favorites

data Trial {
  seed: Int = 1,  // decides which teas are made up
}

Options is cli.Cli {
  kinds as "-k --kinds N",
  batch as "-b --batch GRAMS",
  tolerance as "-t --tolerance POINTS",
  command as "COMMAND"
}

Trial is cli.Cli { seed as "--seed N" }

type Failure = invalid(Text) | unreadable(Text) | output_lost(Text) | searches_disagree

const recipes_per_job = 256

// A sheet is kept in pages, unless it has too many notes for them.
type Contents = packed(Loaded) | wide(Sheet)

fn find(stock_file: cli.File, favorites_file: cli.File, order: Order) {
  stock = read_sheet(stock_file, none)
  favorites = read_sheet(favorites_file, stock.notes())
  if favorites.is_empty() {
    fail Failure.invalid("{favorites_file.text()}: it lists no teas")
  }

  match take (stock, favorites, BatchUnits.of(order.batch.units)) {
    (:packed(leaves), :packed(lost), some(batch)) => {
      packed_order = cards.Order { max_kinds: order.max_kinds, batch, tolerance: order.tolerance }
      find_packed(leaves, lost.pages, packed_order)
    }
    (leaves, lost, _) => find_in_general(leaves.unpacked(), lost.unpacked().teas, order)
  }
}

fn find_packed(take stock: Loaded, favorites: [Page], order: cards.Order) {
  names = cards.Names.new(stock.notes, stock.pages)
  finder = Finder.new(Pantry.new(stock.pages, favorites[0].note_count))
  jobs = search.jobs(favorites)
  print_in_order(jobs.size, number => {
    job = jobs[number]
    lost = favorites[job.page]
    flights = finder.run(lost, job, order.max_kinds)
    cards.write(lost, job.start, job.end, flights, finder.stock, names, order)
  })
}

fn find_in_general(stock: Sheet, favorites: [Tea], order: Order) {
  searches = search.search(stock.teas, favorites, order.max_kinds)
  print_in_order(favorites.size.ceil_div(recipes_per_job), job => {
    var text = ""
    for at in job * recipes_per_job..min((job + 1) * recipes_per_job, favorites.size) {
      text.add("\n")
      text.add(report.describe(stock, favorites[at], searches[at], order))
    }

    text.into_bytes()
  })
}

// Runs the jobs on all cores, and prints each one's text as soon as its turn comes. Each recipe has
// a blank line before it, which is dropped from the first.
fn print_in_order(job_count: Size, text_of: concurrent fn(Size) -> List<u8>) {
  jobs = List<Size>.filled_by(job_count, job => job)
  _ = cores.fold(
    jobs,
    :in_order,
    true,
    job => text_of(job),
    (edit is_first, take text) => {
      print(text[Int(is_first)..])
      is_first = false
    },
  )
}

fn run_trial(seed: Int, order: Order) {
  outcome = trial.run(seed, trial.tea_count, trial.favorite_count, order)
  print(outcome.text)
  if outcome.differences > 0 { fail Failure.searches_disagree }
}

// `known_notes` are the stock's, if this is a sheet of favorites.
fn read_sheet(file: cli.File, known_notes: [Text]?) -> Contents {
  if load.file(file.path(), known_notes) is some(loaded) { return :packed(loaded) }

  text = io.read_text(file.path()) catch e { fail Failure.unreadable("{e.unquoted()}") }
  if load.text(text, known_notes) is some(loaded) { return :packed(loaded) }

  whole = sheet.read_sheet(text, known_notes) catch sheet.Invalid(e) { fail invalid(file, e) }
  note_count = page.NoteCount.of(whole.notes.size) else return :wide(whole)
  :packed(Loaded { notes: whole.notes, pages: [Page.of(whole.teas, note_count)] })
}

fn Contents.notes(self) -> [Text] {
  match self {
    :packed(loaded) => loaded.notes
    :wide(whole) => whole.notes
  }
}

fn Contents.is_empty(self) -> Bool {
  match self {
    :packed(loaded) => loaded.pages.all(one => one.count() == 0)
    :wide(whole) => whole.teas.is_empty()
  }
}

fn Contents.unpacked(take self) -> Sheet {
  match take self {
    :packed(loaded) => Sheet { notes: loaded.notes, teas: loaded.pages.flat_map(one => one.teas()) }
    :wide(whole) => whole
  }
}

fn invalid(file: cli.File, mistake: sheet.Invalid) -> Failure {
  :invalid("{file.text()}:{mistake.line}: {mistake.message}")
}

fn print(text: [u8]) {
  io.with_stdout(add => add(text)) catch e {
    fail Failure.output_lost("the output is incomplete: {e.text()}")
  }
}

fn run(options: Options) {
  order = Order { max_kinds: options.kinds, batch: options.batch, tolerance: options.tolerance }
  match options.command {
    :find(stock, favorites) => find(stock, favorites, order)
    :trial(settings) => run_trial(settings.seed, order)
  }
}

fn report_error(exit_code: u8, message: Str) -> u8 {
  io.report(exit_code, "blend: {system.unquoted_line(message)}")
}

fn main() -> u8 {
  options = cli.read<Options>("blend") catch e { return cli.report(e) }
  run(options) catch failure {
    return match failure {
      :invalid(message) => report_error(1, message)
      :unreadable(message) => report_error(2, message)
      :output_lost(message) => report_error(3, message)
      :searches_disagree => report_error(4, "the vector and plain searches disagree")
    }
  }

  0
}
