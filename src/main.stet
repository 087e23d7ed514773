// The command line, and all reading and printing.
import cli
import cores
import io
import system
import ./amounts
import ./cards
import ./flavor { Level }
import ./load { Loaded, Store }
import ./page { Page }
import ./plan
import ./plan_report
import ./pursuit { MaxKinds }
import ./recipe { Batch, Increment }
import ./report
import ./search { Finder }
import ./settings { Limit, Settings, is_multiple }
import ./sheet { Sheet }
import ./stores { Favorites, Stock }
import ./trial

// Suggests how to approximate a discontinued tea with a few stocked leaves.
data Options {
  kinds: MaxKinds = 5,          // the most kinds of leaf in a recipe
  batch: Batch = 100,           // the weight of a batch, in grams
  increment: Increment = 0.01,  // round weights to multiples of this, which must divide the batch
  tolerance: Level = 0.5,       // list the notes that are off by more than this
  limit: Limit = 40,            // the worst mismatch that a plan accepts
  command: Command,
}
  where command is not :plan(..) or batch <= plan.largest_batch,
    "a plan's --batch can't be over 1000000",
    is_multiple(batch, increment), "--batch has to be a multiple of --round"

type Command =
  | find(stock: cli.File, favorites: cli.File)  // print a recipe for each favorite
  // say what to blend from the leaf on hand, and what to buy
  | plan(stock: cli.File, favorites: cli.File, on_hand: cli.File, orders: cli.File)
  | trial(Trial)  // try the search on 4,000 made-up teas and 1,000 lost favorites

data Trial {
  seed: Int = 1,  // decides which teas are made up
}

Options is cli.Cli {
  kinds as "-k --kinds N",
  batch as "-b --batch GRAMS",
  increment as "--round GRAMS",
  tolerance as "-t --tolerance POINTS",
  limit as "--limit PERCENT",
  command as "COMMAND"
}

Trial is cli.Cli { seed as "--seed N" }

type Failure = invalid(Text) | unreadable(Text) | output_lost(Text) | searches_disagree

const recipes_per_job = 256

// A sheet is packed, unless it has too many notes for that.
type Contents<S> = packed(Loaded<S>) | wide(Sheet)

fn find(stock_file: cli.File, favorites_file: cli.File, settings: Settings) {
  if not cards.can_weigh(settings.batch) {
    return find_in_general(parse(stock_file, read_text(stock_file), none), favorites_file, settings)
  }

  match take read_sheet<Stock>(stock_file, none) {
    :packed(stock) => find_packed(stock, favorites_file, settings)
    :wide(stock) => find_in_general(stock, favorites_file, settings)
  }
}

fn find_packed(take stock: Loaded<Stock>, favorites_file: cli.File, settings: Settings) {
  :packed(favorites) = read_sheet<Favorites>(favorites_file, stock.notes)
    else panic("favorites have the stock's notes")
  pages = favorites.teas.pages[..]
  if pages.is_empty() { fail no_teas(favorites_file) }

  names = cards.Names.new(stock.notes, take stock.teas.labels)
  finder = Finder.new(take stock.teas.pantry, pages[0], settings.max_kinds)
  jobs = search.jobs(pages)
  print_in_order(jobs.size, number => {
    job = jobs[number]
    flights = finder.run(pages[job.page], job, settings.max_kinds)
    cards.write(pages[job.page], job.start, job.end, flights, finder.stock, names, settings).text
  })
}

fn find_in_general(stock: Sheet, favorites_file: cli.File, settings: Settings) {
  favorites = parse(favorites_file, read_text(favorites_file), stock.notes).teas
  if favorites.is_empty() { fail no_teas(favorites_file) }

  searches = search.search(stock.teas, favorites, settings.max_kinds)
  print_in_order(favorites.size.ceil_div(recipes_per_job), job => {
    var text = ""
    for at in job * recipes_per_job..min((job + 1) * recipes_per_job, favorites.size) {
      text.add("\n")
      text.add(report.describe(stock, favorites[at], searches[at], settings))
    }

    text.into_bytes()
  })
}

// Runs the jobs on all cores, and prints each one's text as soon as its turn comes. Each recipe has
// a blank line before it, which is dropped from the first.
fn print_in_order(job_count: Size, text_of: concurrent fn(Size) -> List<u8>) {
  jobs = List<Size>.filled_by(job_count, job => job)
  _ = cores.fold(
    jobs,
    :in_order,
    true,
    job => text_of(job),
    (edit is_first, take text) => {
      print(text[Int(is_first)..])
      is_first = false
    },
  )
}

fn run_plan(
  stock_file: cli.File,
  favorites_file: cli.File,
  on_hand_file: cli.File,
  orders_file: cli.File,
  settings: Settings,
) {
  stock = parse(stock_file, read_text(stock_file), none)
  favorites = parse(favorites_file, read_text(favorites_file), stock.notes).teas
  if favorites.is_empty() { fail no_teas(favorites_file) }

  on_hand = amounts.read_on_hand(read_text(on_hand_file), stock.teas) catch sheet.Invalid(mistake) {
    fail mistake_in(on_hand_file, mistake)
  }

  orders = amounts.read_orders(read_text(orders_file), favorites) catch sheet.Invalid(mistake) {
    fail mistake_in(orders_file, mistake)
  }

  if orders.is_empty() {
    fail Failure.invalid("{orders_file.text()}: it lists no orders")
  }

  made = plan.make(stock.teas, favorites, on_hand, orders, settings)
  print(plan_report.describe(stock, favorites, on_hand, orders, made, settings.tolerance))
}

fn run_trial(seed: Int, settings: Settings) {
  outcome = trial.run(seed, trial.tea_count, trial.favorite_count, settings)
  print(outcome.text)
  if outcome.differences > 0 { fail Failure.searches_disagree }
}

// `known_notes` are the stock's, if this is a sheet of favorites.
fn read_sheet<S: Store + Copy + Owned>(file: cli.File, known_notes: [Text]?) -> Contents<S> {
  if take load.file<S>(file.path(), known_notes) is some(loaded) { return :packed(loaded) }

  text = read_text(file)
  if take load.text<S>(text, known_notes) is some(loaded) { return :packed(loaded) }

  whole = parse(file, text, known_notes)
  note_count = page.NoteCount.of(whole.notes.size) else return :wide(whole)
  :packed(Loaded { notes: whole.notes, teas: S.of(Page.of(whole.teas, note_count)) })
}

fn read_text(file: cli.File) -> Text {
  io.read_text(file.path()) catch e { fail Failure.unreadable("{e.unquoted()}") }
}

fn parse(file: cli.File, text: Str, known_notes: [Text]?) -> Sheet {
  sheet.read_sheet(text, known_notes) catch sheet.Invalid(mistake) {
    fail mistake_in(file, mistake)
  }
}

fn mistake_in(file: cli.File, mistake: sheet.Invalid) -> Failure {
  :invalid("{file.text()}:{mistake.line}: {mistake.message}")
}

fn no_teas(file: cli.File) -> Failure { :invalid("{file.text()}: it lists no teas") }

fn print(text: [u8]) {
  io.with_stdout(add => add(text)) catch e {
    fail Failure.output_lost("the output is incomplete: {e.text()}")
  }
}

fn run(options: Options) {
  settings = Settings {
    max_kinds: options.kinds,
    batch: options.batch,
    increment: options.increment,
    tolerance: options.tolerance,
    limit: options.limit,
  }

  match options.command {
    :find(stock, favorites) => find(stock, favorites, settings)
    :plan(stock, favorites, on_hand, orders) =>
      run_plan(stock, favorites, on_hand, orders, settings)
    :trial(Trial { seed }) => run_trial(seed, settings)
  }
}

fn report_error(exit_code: u8, message: Str) -> u8 {
  io.report(exit_code, "blend: {system.unquoted_line(message)}")
}

fn main() -> u8 {
  options = cli.read<Options>("blend") catch e { return cli.report(e) }
  run(options) catch failure {
    return match failure {
      :invalid(message) => report_error(1, message)
      :unreadable(message) => report_error(2, message)
      :output_lost(message) => report_error(3, message)
      :searches_disagree => report_error(4, "the vector and plain searches disagree")
    }
  }

  0
}
