// The command that drives the library. It's the only module that reads or prints.
import cli
import io
import system
import time { Date }
import ./amounts { Amount }
import ./calendar
import ./comparison { Alignment, compare }
import ./ledger { Sale }
import ./sales { Grouping }
import ./sales_file
import ./setup { Setup }
import ./stores { Chain }
import ./tables { Table }

// Works with a retail fiscal calendar. SETUP is a JSON file that describes it. The output is CSV.
type Command =
  | calendar(setup: cli.File, year: Int)   // list the periods of a fiscal year
  | locate(setup: cli.File, dates: Dates)  // find the fiscal year, period and week of each date
  // spread a CSV file's amounts over their periods
  | spread(setup: cli.File, amounts: cli.File, SpreadOptions)
  | compare(setup: cli.File, year: Int, CompareOptions)  // pair trading days with last year's
  | sales(setup: cli.File, year: Int, sales: cli.File, SalesOptions)  // report like-for-like sales

Command is cli.Cli

data SpreadOptions {
  store: Text?,  // go by this store's trading days
}

SpreadOptions is cli.Cli { store as "--store NAME" }

data CompareOptions {
  store: Text?,                  // go by this store's trading days
  period: Int?,                  // print only this period
  align: Alignment = :restated,  // which day of last year is a day's usual partner
}

CompareOptions is cli.Cli { store as "--store NAME", align as "--align" }

data SalesOptions {
  by: Grouping = :period,        // what each row covers
  align: Alignment = :restated,  // which day of last year is a day's usual partner
}

SalesOptions is cli.Cli { by as "--by", align as "--align" }

type Dates = List<Date> where it.size > 0

data BadFile { name: Text, reason: Text }

BadFile is Shown {
  fn text(self) -> Text { "{@name}: {@reason}" }
}

fn read_setup(file: cli.File) -> Setup {
  source = io.read(file.path())
  Setup.parse(source) catch e { fail BadFile { name: file.text(), reason: "{e}" } }
}

fn read_amounts(file: cli.File) -> List<Amount> {
  text = io.read_text(file.path())
  amounts.parse(text) catch e { fail BadFile { name: file.text(), reason: "{e}" } }
}

fn read_sales(file: cli.File, chain: Chain) -> List<Sale> {
  text = io.read_text(file.path())
  sales_file.parse(text, chain) catch e { fail BadFile { name: file.text(), reason: "{e}" } }
}

fn spread_table(take setup: Setup, file: cli.File, options: SpreadOptions) -> Table {
  schedule = setup.schedule(options.store)
  rows = read_amounts(file)
  for row in rows {
    schedule.check_trading_days_through(row.last) catch e {
      fail BadFile { name: file.text(), reason: "can't spread {row.id}: {e}" }
    }
  }

  :pieces(setup.calendar, schedule, rows)
}

fn comparison_table(setup: Setup, year: Int, options: CompareOptions) -> Table {
  var days = compare(year, setup.calendar, setup.schedule(options.store), options.align)
  if options.period is some(period) {
    days.retain(day => setup.calendar.locate(day.date).period == period)
    if days.is_empty() { fail calendar.Problem.no_such_period(period) }
  }

  :pairs(setup.calendar, days)
}

fn sales_table(setup: Setup, year: Int, file: cli.File, options: SalesOptions) -> Table {
  sold = read_sales(file, setup.chain)
  sections = sales.report(year, setup.calendar, setup.chain, sold, options.by, options.align)
  :sales(options.by, sections)
}

// Reads and checks all of the input, so that a command that's refused has printed nothing.
fn prepare(command: Command) -> Table {
  match command {
    :calendar(file, year) => :periods(read_setup(file).calendar.year(year))
    :locate(file, dates) => :positions(read_setup(file).calendar, dates)
    :spread(file, amounts_file, options) => spread_table(read_setup(file), amounts_file, options)
    :compare(file, year, options) => comparison_table(read_setup(file), year, options)
    :sales(file, year, sold_file, options) =>
      sales_table(read_setup(file), year, sold_file, options)
  }
}

fn main() -> u8 {
  command = cli.read<Command>("fiscal") catch e { return cli.report(e) }
  report = prepare(command) catch e {
    exit_code: u8 = if e is io.Error(_) { 2 } else { 1 }
    return io.report(exit_code, "fiscal: {system.unquoted_line("{e}")}")
  }

  io.with_stdout(add => report.write(add)) catch e {
    return io.report(3, "fiscal: the output is incomplete: {e}")
  }

  0
}
