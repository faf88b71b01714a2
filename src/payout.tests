import ./brute_force { Problem }
import ./helpers { amount, january }
import ./night_file

// Ana and Ben each earn 10.00, and the drawer has plenty of ones.
fn payees(balances: [(Text, Money)]) -> List<Text> {
  night = night_file.parse("""
    date 2027-01-08
    role server 1
    tips dinner 17:00-23:00 20
    shift Ana server 17:00-23:00
    shift Ben server 17:00-23:00
    drawer 1 x 99
    """)

  settle(night, Map.of_pairs(balances)).payees
    .map(payee => "{payee.person} {payee.earned} {payee.paid} {payee.carried()}")
    .sorted()
}

test "a balance adjusts the envelope" {
  expect payees([("Ana", 0.75), ("Ben", -2.25)])
    == ["Ana 10.00 11.00 -0.25", "Ben 10.00 8.00 -0.25"]
}

test "someone who was overpaid by more than they earn gets nothing, and isn't asked for cash" {
  expect payees([("Ana", -12)]) == ["Ana 10.00 0.00 -2.00", "Ben 10.00 10.00 0.00"]
}

test "someone who is off is paid what they're owed, and earns nothing" {
  expect payees([("Cy", 3.10), ("Di", -1), ("Ed", 0)])
    == ["Ana 10.00 10.00 0.00", "Ben 10.00 10.00 0.00", "Cy 0.00 3.00 0.10"]
}

fn is_allowed(brought_forward: Money, earned: Money, paid: Money, max_over: Amount) -> Bool {
  Payee { person: "Ana", brought_forward, earned, paid, card: 0 }.is_within_limit(max_over)
}

test is_allowed {
  1, 10, 16, 5     => true
  1, 10, 16.01, 5  => false
  -1, 10, 9, 0     => true
  -1, 10, 9.01, 0  => false
  -10, 10, 0.01, 5 => false
  -12, 10, 0.01, 5 => false
  -20, 10, 0, 5    => true
}

test "a tie between people who are off goes to each in turn" {
  balances: Map<Text, Money> = Map.of_pairs([("Cy", 10), ("Ana", 10), ("Ben", 10)])
  var winners = List<Text>()
  for day in 1..=3 {
    for payee in settle(night_file.parse("date {january(day)}\ndrawer 10 x 1"), balances).payees {
      if payee.paid > 0 { winners.push(payee.person) }
    }
  }

  expect winners.sorted() == ["Ana", "Ben", "Cy"]
}

// With only two amounts that can be owed, most nights have a tie.
data Member { is_working: Bool, is_owed_double: Bool }
type Owed = Int where 1 <= it <= 90
type Day = Int where 1 <= it <= 31

test "of two people who are due the same, the first in the day's order never gets less" (
  staff: [Member; 4],
  owed: Owed,
  day: Day,
  drawer: Problem,
) {
  var text = "date {january(day)}\nrole server 1\n"
  for kind, value in drawer.values() {
    text.add("drawer {amount(value)} x {drawer.pieces[kind]}\n")
  }

  var balances = Map<Text, Money>(), working = List<Text>(), off = List<Text>()
  for at, name in ["Cy", "Ana", "Di", "Ben"] {
    balances[name] = Money.units(if staff[at].is_owed_double { 2 * owed } else { owed })
    if staff[at].is_working { working.push(name) } else { off.push(name) }
  }

  for name in working { text.add("shift {name} server 17:00-23:00\n") }
  night = night_file.parse(text)
  settled = settle(night, balances, search.default_steps / 1000)
  paid = Map.of(settled.payees, payee => (payee.person, payee.paid))

  var order = List<Text>()
  for names in [working.sorted(), off.sorted()] {
    for at in 0..names.size {
      order.push(names[(night.date.day_number() + at) % names.size])
    }
  }

  for at, first in order {
    for later in order[at + 1..] {
      if balances[first] == balances[later] { expect paid[first] >= paid[later] }
    }
  }
}

test "card tips break a tie as cash does, and leave the envelopes alone" (day: Day, owed: Owed) {
  text = """
    date {january(day)}
    role server 1
    tips dinner 17:00-23:00 1
    shift Ana server 17:00-23:00
    shift Ben server 17:00-23:00
    shift Cy server 17:00-23:00
    drawer 0.25 x 99
    """

  balances: Map<Text, Money> =
    Map.of_pairs([("Ben", Money.units(-owed)), ("Di", Money.units(owed))])
  cash_only = settle(night_file.parse(text), balances)
  with_cards = settle(night_file.parse(text + "\ncard dinner 1"), balances)
  expect with_cards.payees == cash_only.payees.map(payee => Payee { ..payee, card: payee.earned })
  expect with_cards.till.envelopes == cash_only.till.envelopes
}

// A hundred people and a short drawer, which is too much for the search to finish.
const banquet: [u8] = embed "banquet.txt"

test "at a banquet, nobody gets less than someone who is due less" {
  set_time_limit(120s)
  settled = settle(night_file.parse(banquet.utf8_lossy()), Map())
  expect not settled.is_best
  for one in settled.payees {
    thinner = settled.payees.filter(other => other.due() > one.due() and other.paid < one.paid)
    expect thinner.map(other => "{other.person} gets less than {one.person}") == []
  }

  // This is how far off the search's own fill is, before any envelopes change hands.
  expect settled.payees.sum(payee => payee.carried().units.pow(2)) <= 207_716_081
}
