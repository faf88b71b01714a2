// Reads a night file. README.md describes its lines, which may come in any order.
import time
import unicode
import ./cash { Stack }
import ./fields { ClockTime, Mistake }
import ./min_shift
import ./money { Amount, Money, max_amount }
import ./night { CardTips, Minute, Night, Period, Role, Shift, minutes_per_day }

const default_day_start = 5 * 60
const default_max_over: Amount = 5

// There's no line number if something is missing from the whole file.
pub data Invalid { line_number: Int?, message: Text }

// A line may refer to those that are read in an earlier pass.
table Keyword | word: Str    | operands: Str               | pass: Int {
  date        | "date"       | "YYYY-MM-DD"                | 1
  day_starts  | "day-starts" | "HH:MM"                     | 1
  max_over    | "max-over"   | "AMOUNT"                    | 1
  min_shift   | "min-shift"  | "MINUTES"                   | 1
  role        | "role"       | "ROLE WEIGHT"               | 1
  tips        | "tips"       | "PERIOD HH:MM-HH:MM AMOUNT" | 2
  shift       | "shift"      | "PERSON ROLE HH:MM-HH:MM"   | 2
  drawer      | "drawer"     | "VALUE x COUNT"             | 2
  card        | "card"       | "PERIOD AMOUNT"             | 3
}

type Line { number: Int, keyword: Keyword, operands: List<Text> }

// What has been read so far. The keys of the maps come from `name_key`.
type Draft {
  date: time.Date? = none,
  day_start: ClockTime? = none,
  max_over: Amount? = none,
  min_shift: Minute? = none,
  roles: Map<Text, Role> = Map(),
  periods: Map<Text, Period> = Map(),
  total_tips: Amount = 0,
  spellings: Map<Text, Text>,
  shifts: List<Shift> = [],
  drawer: List<Stack> = [],
  total_cash: Amount = 0,
}
  claim min_shift.are_apart(@shifts) and @shifts.all(shift => shift.added is none)

// A name with the same key as one of `known_people` is given that spelling, or the first if there
// are several.
pub fn parse(text: Str, known_people: [Text] = []) -> Night {
  // No minute of one person's counts twice, whether it's worked or added.
  claim if succeeds { min_shift.are_apart(result.shifts) }

  lines = split_lines(text)
  var draft = Draft {
    spellings: Map.of(known_people.reversed(), person => (name_key(person), person)),
  }

  for line in lines.sorted_by(line => line.keyword.pass) {
    draft.add(line) catch e {
      fail Invalid { line_number: line.number, message: e.message }
    }
  }

  date = draft.date else fail missing(:date)
  if draft.drawer.is_empty() { fail missing(:drawer) }
  day_end = (draft.day_start else default_day_start) + minutes_per_day
  Night {
    date,
    periods: draft.periods.values(),
    shifts: min_shift.top_up(draft.shifts, draft.min_shift else 0, day_end),
    drawer: draft.drawer.sorted_by(stack => -stack.value.units),
    max_over: draft.max_over else default_max_over,
  }
}

// Two names have the same key if they differ only in case, spacing, invisible characters, or the
// kind of apostrophe or hyphen.
fn name_key(name: Str) -> Text {
  visible = unicode.split_where(name, c => unicode.is_default_ignorable(c)).join("")
  caseless = unicode.name_key(unicode.words(visible).join(" "))

  // This comes last, since folding the case of U+0149 makes an apostrophe.
  var key = ""
  for c in caseless.chars { key.push_char(plain_mark(c)) }
  key
}

fn plain_mark(c: Char) -> Char {
  match c {
    '\u{2018}' | '\u{2019}' | '\u{2bc}' => '\''
    '\u{2010}'..='\u{2014}' => '-'
    else => c
  }
}

fn missing(keyword: Keyword) -> Invalid {
  Invalid { line_number: none, message: "there's no {keyword.word} line" }
}

// Some editors start a new line at these and some don't, so there's no telling what the manager
// saw.
fn is_line_break(c: Char) -> Bool { c is '\u{b}'..='\r' | '\u{85}' | '\u{2028}' | '\u{2029}' }

fn split_lines(text: Str) -> List<Line> {
  var lines = List<Line>()
  for index, line in text.trim_prefix("\u{feff}").lines() {
    number = index + 1
    if unicode.trim(line).char_list().any(c => is_line_break(c)) {
      message = "there's an unusual line break in this line, so type it again"
      fail Invalid { line_number: number, message }
    }

    content = line.cut('#').0
    if content.words().any(word => word.char_list().any(c => c.is_unsafe_to_print())) {
      fail Invalid { line_number: number, message: "there's a control character in this line" }
    }

    words = unicode.words(content).filter(word => name_key(word) != "").map(word => Text(word))
    first = words.first() else continue
    keyword = Keyword.all.first_where(each => each.word.equals_no_case_ascii(first)) else {
      choices = Keyword.all.map(each => each.word).join(", ")
      fail Invalid { line_number: number, message: "'{first}' isn't one of {choices}" }
    }

    lines.push(Line { number, keyword, operands: copy words[1..] })
  }

  lines
}

fn repeated(what: Str) -> Mistake { Mistake { message: "{what} is given twice" } }

fn Draft.add(edit self, line: Line) {
  words = line.operands
  match (line.keyword, words[..]) {
    (:date, [date]) => {
      if @date is not none { fail repeated("the date") }
      @date = fields.date(date)
    }
    (:day_starts, [clock]) => {
      if @day_start is not none { fail repeated("the start of the day") }
      @day_start = fields.clock_time(clock)
    }
    (:max_over, [amount]) => {
      if @max_over is not none { fail repeated("max-over") }
      @max_over = fields.amount(amount)
    }
    (:min_shift, [minutes]) => {
      if @min_shift is not none { fail repeated("min-shift") }
      @min_shift = fields.minutes(minutes)
    }
    (:role, [name, weight]) => @add_role(name, weight)
    (:drawer, [value, "x" | "X", count]) => @add_stack(value, count)
    (:tips, [_, .., span, tips]) => @add_period(fields.name(words[..words.size - 2]), span, tips)
    (:shift, [_, .., role, span]) => @add_shift(fields.name(words[..words.size - 2]), role, span)
    (:card, [_, .., tips]) => @add_card(words[..words.size - 1].join(" "), tips, line.number)
    else => fail Mistake { message: "expected {line.keyword.word} {line.keyword.operands}" }
  }
}

fn Draft.add_role(edit self, name: Str, weight: Str) {
  key = name_key(name)
  if @roles.has(key) { fail repeated("the role {name}") }
  @roles[key] = Role { name, weight: fields.weight(weight) }
}

fn Draft.add_period(edit self, name: Str, span: Str, tips: Str) {
  key = name_key(name)
  if @periods.has(key) { fail repeated("the period {name}") }
  period = Period {
    name,
    span: fields.span(span, @day_start else default_day_start),
    cash: fields.amount(tips),
  }

  @count_tips(period.cash)
  @periods[key] = period
}

fn Draft.add_card(edit self, name: Str, tips: Str, line_number: Int) {
  key = name_key(name)
  period = @periods.get(key) else fail Mistake { message: "there's no tips line for '{name}'" }
  if period.card is not none { fail repeated("the card line for {name}") }
  amount = fields.amount(tips)
  @count_tips(amount)
  @periods[key].card = CardTips { amount, line_number }
}

fn Draft.count_tips(edit self, tips: Amount) {
  @total_tips = Amount.of(@total_tips + tips)
    else fail Mistake { message: "the tips come to more than {max_amount}" }
}

fn Draft.add_shift(edit self, name: Str, role_name: Str, span_text: Str) {
  span = fields.shift_span(span_text, @day_start else default_day_start)
  role = @roles.get(name_key(role_name))
    else fail Mistake { message: "there's no role line for '{role_name}'" }
  person = copy @spellings.get_or_insert(name_key(name), name)
  if @shifts.any(other => other.person == person and other.span.shared_minutes(span) > 0) {
    fail Mistake { message: "{person} already has a shift during {span_text}" }
  }

  @shifts.push(Shift { person, role, span })
}

fn Draft.add_stack(edit self, value: Str, count: Str) {
  stack = Stack { value: fields.denomination(value), count: fields.count(count) }
  if @drawer.any(other => other.value == stack.value) {
    fail repeated("the count of {stack.value}")
  }

  if stack.count > (max_amount - @total_cash).units / stack.value.units {
    fail Mistake { message: "the drawer comes to more than {max_amount}" }
  }

  @total_cash += Money.units(stack.value.units * stack.count)
  @drawer.push(stack)
}
