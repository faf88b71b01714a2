// The tippool command. This is the only module that reads or writes anything.
import cli
import io
import json
import system
import time
import ./balances_text
import ./closing
import ./layout
import ./ledger { Ledger }
import ./night_file
import ./paying
import ./shares
import ./tally

const example: [u8] = embed "example.txt"
const plan_ending = "\nThis is only a plan. Nothing has been recorded.\n"

const preview_warning =
  "It can change until it's recorded, so pay only from what tippool pay prints.\n"

// Shares a restaurant's tips, and fills envelopes from the cash in the drawer.
data Options {
  ledger: cli.File?,  // where closed nights are kept (default: tips-ledger.json)
  command: Command,
}

type Command =
  | example                   // print a night file to start from
  | plan(night: cli.File)     // print a night's sheet, and record nothing
  | close(night: cli.File)    // print a night's sheet, and record it in the ledger
  | show(date: time.Date?)    // print a closed night's sheet again (default: the last)
  | balances                  // list who is over or short
  | undo(date: time.Date)     // remove the last night, before its envelopes are handed out
  | payroll(date: time.Date)  // print a payroll's statement, and record nothing
  | pay(date: time.Date)      // print a payroll's statement, and record it in the ledger
  | unpay(date: time.Date)    // remove the latest payroll, so that its nights are unpaid again

Options is cli.Cli { ledger as "--ledger FILE", command as "COMMAND" }

// Each holds the message for the user.
type Failure = refused(Text) | damaged(Text)

fn encode_ledger(book: Ledger) -> List<u8> { (json.pretty(json.encode(book)) + "\n").into_bytes() }

fn decode_ledger(path: Path, saved: [u8]?) -> Ledger {
  json.decode_saved<Ledger>(saved else return Ledger()) catch e {
    fail Failure.damaged("{path} isn't a ledger that can be read: {e}")
  }
}

// The next run starts from just the nights and payrolls that this one saved.
pub proof fn ledger_reads_back(path: Path, book: Ledger) {
  claim decode_ledger(path, encode_ledger(book)) == book
}

fn read_ledger(path: Path) -> Ledger {
  saved = io.read(path) catch io.Error { reason: :missing, .. } { return Ledger() }
  decode_ledger(path, saved)
}

// Other runs wait their turn, and if anything fails the file stays as it was.
fn change_ledger(path: Path, change: pure fn(edit Ledger) fails Failure) -> Ledger {
  var book = Ledger()
  io.update(path, saved => {
    book = decode_ledger(path, saved)
    change(edit book)
    encode_ledger(book)
  })

  book
}

fn close_night(edit book: Ledger, name: Str, text: Str) {
  closing.close(edit book, text) catch e {
    fail Failure.refused(match e {
      night_file.Invalid(invalid) => if invalid.line_number is some(number) {
        "{name}:{number}: {invalid.message}"
      } else {
        "{name}: {invalid.message}"
      }
      shares.NobodyToShare(nobody) =>
        "{name}: {nobody.period} has tips, and nobody with a weight above 0 worked then"
      ledger.NotLater(closed) =>
        "{name}: {closed.last} is already closed, and a new night has to be later than that"
    })
  }
}

fn last_sheet(book: Ledger) -> Text {
  layout.reprint((book.nights.last() else panic("a night was just closed")).sheet)
}

fn nothing_closed(path: Path) -> Failure { :refused("no night has been closed in {path}") }

fn show(path: Path, wanted: time.Date?) -> Text {
  book = read_ledger(path)
  date = wanted else book.last_date() else fail nothing_closed(path)
  night = book.nights.first_where(night => night.date == date)
    else fail Failure.refused("{date} isn't in {path}")
  layout.reprint(night.sheet)
}

fn list_balances(path: Path) -> Text {
  book = read_ledger(path)
  date = book.last_date() else fail nothing_closed(path)
  balances_text.render(date, tally.balances(book))
}

// The date has to be given, so that running the command twice doesn't remove two nights.
fn undo(path: Path, date: time.Date) -> Text {
  _ = change_ledger(path, (edit book) => {
    book.undo(date) catch e {
      fail match e {
        :no_nights => nothing_closed(path)
        :covered => Failure.refused("a payroll covers {date}, so it can't be undone")
        :not_last(last) => Failure.refused("only the last night, {last}, can be undone")
      }
    }
  })

  "Removed {date}. Put the cash from its envelopes back in the drawer.\n"
}

fn pay_through(edit book: Ledger, date: time.Date) {
  paying.pay(edit book, date) catch e {
    fail Failure.refused(match e {
      :not_closed => "{date} isn't a closed night"
      :covered => "a payroll already covers {date}"
    })
  }
}

fn last_statement(book: Ledger) -> Text {
  layout.reprint((book.payrolls.last() else panic("a payroll was just recorded")).statement)
}

fn show_payroll(path: Path, date: time.Date) -> Text {
  var book = read_ledger(path)
  if book.payrolls.first_where(payroll => payroll.through == date) is some(recorded) {
    return layout.reprint(recorded.statement)
  }

  pay_through(edit book, date)
  last_statement(book) + plan_ending + preview_warning
}

fn unpay(path: Path, date: time.Date) -> Text {
  _ = change_ledger(path, (edit book) => {
    book.unpay(date) catch e {
      fail Failure.refused(match e {
        :no_payrolls => "no payroll is recorded in {path}"
        :not_latest(latest) => "only the latest payroll, through {latest}, can be removed"
      })
    }
  })

  "Removed the payroll through {date}.\n"
}

// Nothing goes around `run`, whose claims say which commands may change a file.
claim never uses files except [run]

// Returns what to print.
fn run(options: Options) -> Text {
  // Only these commands change a file, and they do it in one step, which is whole or not at all.
  spec is_change = options.command is :close(_) | :undo(_) | :pay(_) | :unpay(_)
  claim never uses files except [files.read, io.update]
  claim io.update.calls.size <= if is_change { 1 } else { 0 }

  // None of them reports success unless that update succeeded.
  claim if succeeds and is_change { io.update returned _ }

  path: Path = if options.ledger is some(file) { file.path() } else { "tips-ledger.json" }
  match options.command {
    :example => example.utf8_lossy()
    :plan(file) => {
      text = io.read_text(file.path())
      var book = read_ledger(path)
      close_night(edit book, file.text(), text)
      last_sheet(book) + plan_ending
    }
    :close(file) => {
      text = io.read_text(file.path())
      name = file.text()
      last_sheet(change_ledger(path, (edit book) => close_night(edit book, name, text)))
    }
    :show(date) => show(path, date)
    :balances => list_balances(path)
    :undo(date) => undo(path, date)
    :payroll(date) => show_payroll(path, date)
    :pay(date) => last_statement(change_ledger(path, (edit book) => pay_through(edit book, date)))
    :unpay(date) => unpay(path, date)
  }
}

fn report(exit_code: u8, message: Str) -> u8 {
  io.report(exit_code, "tippool: {system.unquoted_line(message)}")
}

fn main() -> u8 {
  options = cli.read<Options>("tippool") catch e { return cli.report(e) }
  output = run(options) catch e {
    return match e {
      Failure(:refused(message)) => report(1, message)
      Failure(:damaged(message)) => report(2, message)
      io.Error(reason) => report(2, "{reason}")
    }
  }

  io.write_stdout(output) catch e {
    return report(3, "the command was carried out, but its output was lost: {e}")
  }

  0
}
