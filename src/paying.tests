// Runs generated commands on a ledger and on a slow model of the payroll rules. The model knows
// only what was typed and what was printed. Its amounts are in cents.
import random
import ./closing
import ./helpers { amount, cents, january }
import ./search

// In the order that a statement lists them.
const names = ["ana", "Ben", "Cy"]

const search_steps = search.default_steps / 1000

// Each holds one amount for each name.
data ModelNight { day: Int, cash: List<Int>, card: List<Int>, handed: List<Int> }
data ModelPayroll { day: Int, short: List<Int>, pay: List<Int>, printed: List<Text> }

data Model { nights: List<ModelNight> = [], payrolls: List<ModelPayroll> = [] }

fn cells(line: Str) -> List<Text> { line.words().map(word => Text(word)) }

fn Model.is_closed(self, day: Int) -> Bool { @nights.any(night => night.day == day) }
fn Model.last_day(self) -> Int { @nights.last()?.day else 0 }
fn Model.paid_day(self) -> Int { @payrolls.last()?.day else 0 }

fn Model.balance(self, person: Int, day: Int) -> Int {
  nights = @nights.filter(night => night.day <= day)
  nights.sum(night => night.cash[person] - night.handed[person])
    - @payrolls.sum(payroll => payroll.short[person])
}

fn Model.payroll(self, day: Int) -> ModelPayroll {
  covered = @nights.filter(night => @paid_day() < night.day <= day)
  later = @nights.filter(night => night.day >= day)
  var printed: List<Text> = [
    "Payroll for {january(covered[0].day)} to {january(day)}",
    "Name Brought Cash Handed Short Card Pay",
  ]

  var shorts = List<Int>(), pays = List<Int>(), total = [0; 6]
  for person, name in names {
    least = later.map(night => @balance(person, night.day)).min() else panic("the day is closed")
    short = if least < 0 { 0 } else { least }
    card = covered.sum(night => night.card[person])
    row = [
      @balance(person, covered[0].day - 1),
      covered.sum(night => night.cash[person]),
      covered.sum(night => night.handed[person]),
      short,
      card,
      short + card,
    ]

    shorts.push(short)
    pays.push(short + card)
    if row[1..].all(each => each == 0) { continue }
    printed.push("{name} {row.map(each => amount(each)).join(" ")}")
    for column, each in row { total[column] += each }
  }

  printed.push("Total {total.map(each => amount(each)).join(" ")}")
  ModelPayroll { day, short: shorts, pay: pays, printed }
}

fn last_sheet(book: Ledger) -> List<Text> { book.nights[book.nights.size - 1].sheet }

fn from_envelopes(lines: [Text]) -> [Text] {
  lines[(lines.find("Envelopes") else panic("a sheet lists its envelopes"))..]
}

// What the sheet says that the person's envelope held.
fn handed(lines: [Text], name: Str) -> Int {
  row = from_envelopes(lines).first_where(line => line.starts_with("  {name} ")) else return 0
  cents(cells(row)[4])
}

// All who work have the same points, so the model can tell their shares. The drawer is often short,
// and its notes are large enough to put people over.
fn close_night(edit book: Ledger, edit model: Model, edit rng: random.Rng) {
  day = model.last_day() + 1 + rng.below(2)
  if day > 31 { return }
  is_working = names.map(_ => rng.below(3) > 0)
  (cash_each, card_each) = ([0, 350, 1200][rng.below(3)], [0, 0, 701][rng.below(3)])
  cash = is_working.map(works => if works { cash_each } else { 0 })
  card = is_working.map(works => if works { card_each } else { 0 })
  var text = """
    date {january(day)}
    role server 1
    tips dinner 17:00-23:00 {amount(cash.sum())}
    drawer 5 x {[0, 1, 2, 20][rng.below(4)]}
    """

  for person, name in names {
    if is_working[person] { text.add("\nshift {name} server 17:00-23:00") }
  }

  var cash_only = copy book
  closing.close(edit cash_only, text, search_steps)
  closing.close(edit book, "{text}\ncard dinner {amount(card.sum())}", search_steps)
  lines = last_sheet(book)

  // Card tips never change an envelope.
  expect from_envelopes(lines) == from_envelopes(last_sheet(cash_only))
  model.nights.push(ModelNight { day, cash, card, handed: names.map(name => handed(lines, name)) })
  expect lines.filter(line => line.starts_with("Payroll"))
    == model.payrolls.last_items(1).map(last => "Payroll is paid through {january(last.day)}.")
}

fn pay_day(edit book: Ledger, edit model: Model, day: Int) {
  if not model.is_closed(day) {
    expect pay(edit book, january(day)) fails :not_closed
  } else if day <= model.paid_day() {
    expect pay(edit book, january(day)) fails :covered
  } else {
    before = tally.balances(book)
    pay(edit book, january(day))
    model.payrolls.push(model.payroll(day))

    // Payroll never puts me over, or further over.
    for person, balance in tally.balances(book) { expect balance >= min(before[person], 0) }
  }
}

fn undo_day(edit book: Ledger, edit model: Model, day: Int) {
  if model.nights.is_empty() {
    expect book.undo(january(day)) fails :no_nights
  } else if model.is_closed(day) and day <= model.paid_day() {
    expect book.undo(january(day)) fails :covered
  } else if day != model.last_day() {
    expect book.undo(january(day)) fails ledger.UndoRefusal.not_last(january(model.last_day()))
  } else {
    book.undo(january(day))
    _ = model.nights.pop()
  }
}

fn unpay_day(edit book: Ledger, edit model: Model, day: Int) {
  if model.payrolls.is_empty() {
    expect book.unpay(january(day)) fails :no_payrolls
  } else if day != model.paid_day() {
    expect book.unpay(january(day)) fails ledger.UnpayRefusal.not_latest(january(model.paid_day()))
  } else {
    book.unpay(january(day))
    _ = model.payrolls.pop()
  }
}

fn compare(book: Ledger, model: Model) {
  expect book.nights.map(night => night.date) == model.nights.map(night => january(night.day))
  expect book.payrolls.map(payroll => payroll.statement.map(line => cells(line).join(" ")))
    == model.payrolls.map(payroll => payroll.printed)

  balances = tally.balances(book)
  for person, name in names {
    balance = (balances.get(name) else 0).units
    expect balance == model.balance(person, model.last_day())

    // No tip is paid twice or lost.
    waiting = model.nights.filter(night => night.day > model.paid_day())
    expect model.nights.sum(night => night.cash[person] + night.card[person])
      == model.nights.sum(night => night.handed[person])
        + model.payrolls.sum(payroll => payroll.pay[person])
        + waiting.sum(night => night.card[person])
        + balance
  }
}

test "close, undo, pay and unpay agree with the model, in any order" (seed: u32) {
  var rng = random.new(seed), book = Ledger(), model = Model {}
  for _ in 0..40 {
    recent = max(model.last_day() - [0, 0, 1, 2, 3, 5][rng.below(6)], 1)
    match rng.below(8) {
      0..=2 => close_night(edit book, edit model, edit rng)
      3 | 4 => pay_day(edit book, edit model, recent)
      5 => undo_day(edit book, edit model, recent)
      6 => unpay_day(edit book, edit model, recent)
      else => unpay_day(edit book, edit model, max(model.paid_day(), 1))
    }

    compare(book, model)
  }
}

test "someone who is in none of a payroll's nights is listed if they have a Short" {
  ana = "role server 1\ntips dinner 17:00-23:00 10\nshift Ana server 17:00-23:00"
  var book = Ledger()
  closing.close(edit book, "date 2027-01-08\ndrawer 1 x 0\n{ana}")
  pay(edit book, january(8))
  closing.close(edit book, "date 2027-01-09\ndrawer 1 x 0")

  // The payroll is made again while an envelope has paid 4.00, and then that night is undone.
  book.unpay(january(8))
  closing.close(edit book, "date 2027-01-10\ndrawer 1 x 4")
  pay(edit book, january(8))
  book.undo(january(10))

  pay(edit book, january(9))
  expect cells(book.payrolls[1].statement[2]).join(" ") == "Ana 4.00 0.00 0.00 4.00 0.00 4.00"
}
