// Adds up each person's shares of a night's periods.
import ./money { Money }
import ./night { Period, Shift, Tender }
import ./shares { Share, Split, are_fair_splits, is_whole_crew, share_cents, tips_cents, worked_in }

spec fn cents_for(person: Text, shares: [Share], tender: Tender) -> Int {
  shares.sum(share => if share.person == person { share_cents(share, tender) } else { 0 })
}

// The sum of the shares that have this person's name.
pub spec fn earned_cents(person: Text, splits: [Split], tender: Tender) -> Int {
  splits.sum(split => cents_for(person, split.shares, tender))
}

pub spec fn tips_while_working(
  person: Text,
  periods: [Period],
  shifts: [Shift],
  tender: Tender,
) -> Int {
  periods.sum(period => if worked_in(person, period, shifts) {
    tips_cents(period, tender)
  } else {
    0
  })
}

// Returns what each of the crew earned from the splits, in one tender.
pub fn totals(splits: [Split], crew: [Text], tender: Tender) -> List<Money> {
  proved require every split in splits { split.shares.map(share => share.person) == crew }
  proved require every person in crew { crew.count(each => each == person) == 1 }
  claim result.size == crew.size
  claim every at, total in result { total.units == earned_cents(crew[at], splits, tender) }
  claim result.sum(total => total.units)
    == splits.sum(split => split.shares.sum(share => share_cents(share, tender)))

  var sums = List.filled(crew.size, Money(0))
  for split in splits {
    // Nobody is in the crew twice, so the share at my position is the only one with my name.
    prove every at, share in split.shares {
      cents_for(crew[at], split.shares, tender) == share_cents(share, tender)
    } by {
      own_share(split.shares, crew, at, tender)
    }

    add_shares(edit sums, split.shares, tender)
  }

  sums
}

fn add_shares(edit sums: List<Money>, shares: [Share], tender: Tender) {
  require sums.size == shares.size
  claim sums.size == shares.size
  claim every at, share in shares {
    sums[at].units == (old sums)[at].units + share_cents(share, tender)
  }

  claim sums.sum(total => total.units)
    == (old sums).sum(total => total.units) + shares.sum(share => share_cents(share, tender))

  for at, share in shares {
    sums[at] += if tender == :cash { share.cash } else { share.card }
  }
}

// Fair splits give out all of the tips, and give nobody more than those of the periods they worked.
pub proof fn fair_splits_add_up(
  splits: [Split],
  periods: [Period],
  shifts: [Shift],
  crew: [Text],
  tender: Tender,
) {
  require is_whole_crew(crew, shifts) and are_fair_splits(splits, periods, shifts, crew)
  claim splits.sum(split => split.shares.sum(share => share_cents(share, tender)))
    == periods.sum(period => tips_cents(period, tender))
  claim every person in crew {
    0 <= earned_cents(person, splits, tender) <= tips_while_working(person, periods, shifts, tender)
  }

  if splits.is_empty() { return }
  last = splits.size - 1
  fair_splits_add_up(splits[..last], periods[..last], shifts, crew, tender)
  prove every at, share in splits[last].shares {
    cents_for(crew[at], splits[last].shares, tender) == share_cents(share, tender)
  } by {
    own_share(splits[last].shares, crew, at, tender)
  }
}

proof fn own_share(shares: [Share], crew: [Text], at: Int, tender: Tender) {
  require shares.map(share => share.person) == crew
  require 0 <= at < crew.size and crew.count(each => each == crew[at]) == 1
  claim cents_for(crew[at], shares, tender) == share_cents(shares[at], tender)
}
