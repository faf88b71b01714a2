// Works out a whole night's payout.
import time
import ./night { Night }
import ./shares { Split }

pub data Payout { date: time.Date, splits: List<Split> }

pub fn settle(night: Night) -> Payout {
  crew = night.crew()
  splits = night.periods.map(period => shares.split(period, night.shifts, crew))
  Payout { date: night.date, splits }
}
