// Notes and coins, and the one place where they move from the drawer to the envelopes.
import ./money { Money, max_amount }
import ./packing { worth_cents }

pub type Denomination = Money where 0 < it <= max_amount
pub type Count = Int where 0 <= it <= max_amount.units

// Some notes or coins that all have the same value.
pub data Stack { value: Denomination, count: Count }

pub spec fn cents_in(stacks: [Stack]) -> Int {
  stacks.sum(stack => stack.value.units * stack.count)
}

pub spec fn pieces_in(stacks: [Stack], value: Money) -> Int {
  stacks.sum(stack => if stack.value == value { stack.count } else { 0 })
}

pub spec fn values_in(stacks: [Stack]) -> [Int] { stacks.map(stack => stack.value.units) }

pub fn total(stacks: [Stack]) -> Money {
  claim result.units == cents_in(stacks)

  Money.units(stacks.sum(stack => stack.value.units * stack.count))
}

// Where the opening cash has gone.
pub type Till {
  pub readonly opening: List<Stack>,
  pub readonly envelopes: List<List<Stack>>,
  pub readonly retained: List<Stack>,
}
  // Each note and coin is in one envelope or is retained, and no Count is negative.
  claim every value: Money {
    @envelopes.sum(envelope => pieces_in(envelope, value)) + pieces_in(@retained, value)
      == pieces_in(@opening, value)
  }

  // Cash paid plus cash retained equals the opening cash.
  claim @envelopes.sum(envelope => cents_in(envelope)) + cents_in(@retained) == cents_in(@opening)

pub fn Till.new(drawer: [Stack]) -> Till {
  claim result.opening == drawer and result.retained == drawer and result.envelopes.is_empty()

  Till { opening: drawer, envelopes: [], retained: drawer }
}

// Fills one more envelope, with `counts[kind]` pieces from each stack of the drawer. The search
// that chooses them isn't proved, so this panics if it asks for more than is left.
pub fn Till.fill_envelope(edit self, counts: [Int]) {
  require counts.size == @retained.size
  claim @opening == old @opening and @envelopes.size == (old @envelopes).size + 1
  claim @envelopes[..@envelopes.size - 1] == old @envelopes
  claim values_in(@retained) == values_in(old @retained)
  claim cents_in(@envelopes[@envelopes.size - 1]) == worth_cents(values_in(@retained), counts)

  var envelope = List<Stack>()
  for kind, count in counts {
    stack = @retained[kind]
    if not (0 <= count <= stack.count) { panic("the search only uses what the drawer holds") }
    @retained[kind] = Stack { value: stack.value, count: stack.count - count }
    envelope.push(Stack { value: stack.value, count })
  }

  @envelopes.push(envelope)
}

// The harm that a wrong count would do: an envelope that can't be filled.
pub proof fn never_overdrawn(till: Till, value: Money) {
  claim till.envelopes.sum(envelope => pieces_in(envelope, value)) <= pieces_in(till.opening, value)
}

test "envelopes are filled from what's left" {
  var till = Till([Stack { value: 20, count: 3 }, Stack { value: 0.25, count: 2 }])
  till.fill_envelope([2, 0])
  till.fill_envelope([1, 1])
  expect till.envelopes.map(envelope => total(envelope)) == [40, 20.25]
  expect till.retained == [Stack { value: 20, count: 0 }, Stack { value: 0.25, count: 1 }]
}
