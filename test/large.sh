#!/bin/sh
# Closes nights that are far larger than a restaurant's, and checks that the cash still adds up.
set -eu

day=10

# Closes the night whose lines come from the given awk statements.
close() {
  day=$((day + 1))
  { echo "date 2027-01-$day"; echo "role server 1"; awk "BEGIN { $1 }"; } > night
  "$PROGRAM" close night > sheet
  grep '^ *Cash ' sheet | tr -d . > cash
  read -r _ opening paid retained < cash
  [ "$(expr "$paid" + "$retained")" = "$(expr "$opening" + 0)" ] && [ "$paid" != 000 ] ||
    { echo "night $day doesn't add up: $(cat cash)"; exit 1; }
}

# The largest amounts, weights and counts.
close 'print "role owner 1000000\ntips all 00:00-00:00 1000000000\nmax-over 1000000000"
  print "shift Ana owner 00:00-24:00\nshift Ben owner 00:00-23:59\nshift Cy server 12:00-12:01"
  print "day-starts 00:00\ndrawer 0.01 x 100000000000"'
grep -q '^ *Total .* even$' sheet

# Two thousand kinds of coin, which is as deep as the search goes.
close 'print "tips all 11:00-23:00 19999.99\nshift Ana server 11:00-23:00"
  for (i = 1; i <= 2000; i++) printf "drawer %.2f x 1\n", 100 + i * 0.37'

# Two thousand people and a hundred periods, with too little change.
close 'for (i = 0; i < 100; i++) printf "tips p%d 12:00-22:00 %.2f\n", i, 3000 + i * 1.37
  for (i = 0; i < 2000; i++) printf "shift P%d server 11:00-%d:%02d\n", i, 13 + i % 9, i % 60
  print "drawer 50 x 999\ndrawer 20 x 13000\ndrawer 5 x 900\ndrawer 1 x 700\ndrawer 0.25 x 300"'
[ "$(grep '^New to the ledger: P0, P1, P10, ' sheet | tr , '\n' | wc -l)" -eq 2000 ]

"$PROGRAM" balances > balances
grep -q '^Balances after 2027-01-13$' balances

# The same two thousand, with card tips in each period and an empty drawer but for one note.
close 'for (i = 0; i < 100; i++) printf "tips p%d 12:00-22:00 10\ncard p%d 9999990\n", i, i
  for (i = 0; i < 2000; i++) printf "shift P%d server 11:00-%d:%02d\n", i, 13 + i % 9, i % 60
  print "drawer 1 x 1"'

# One payroll pays every card tip, and leaves nobody short until it's removed.
"$PROGRAM" balances > unpaid
"$PROGRAM" pay 2027-01-14 > statement
[ "$(grep -c '^  P[0-9]' statement)" -eq 2000 ]
grep -q '^  Total .* 999999000.00  *[0-9.]*$' statement
"$PROGRAM" payroll 2027-01-14 | diff statement -
"$PROGRAM" balances > balances
if grep -v '^  Total' balances | grep ' short$'; then exit 1; fi
"$PROGRAM" unpay 2027-01-14 > out
"$PROGRAM" balances | diff unpaid -

# The largest minimum, for two thousand short shifts and for 1,400 shifts with no gap between them.
close 'print "min-shift 1440\ntips all 05:00-05:00 20010\ndrawer 10 x 2001"
  for (i = 0; i < 2000; i++) printf "shift P%d server 05:00-06:%02d\n", i, i % 60
  for (m = 300; m < 1700; m++)
    printf "shift Ana server %02d:%02d-%02d:%02d\n", m / 60 % 24, m % 60, (m + 1) / 60 % 24, (m + 1) % 60'
[ "$(grep -c ' x 1 server (added)  *1440.00  *10.00$' sheet)" -eq 2001 ]

# The same minimum, for five people with a break in every other minute, listed from the last back.
close 'print "min-shift 1440\ntips all 05:00-05:00 50\ndrawer 10 x 5"
  for (i = 0; i < 5; i++) for (m = 1738; m >= 300; m -= 2)
    printf "shift P%d server %02d:%02d-%02d:%02d\n", i, m / 60 % 24, m % 60, (m + 1) / 60 % 24, (m + 1) % 60'
[ "$(grep -c ' x 1 server (added)  *1440.00  *10.00$' sheet)" -eq 5 ]
