# One night's tips. Lines may come in any order, and # begins a comment.
date 2027-01-08

# role ROLE WEIGHT
role server    1
role bartender 1.25
role busser    0.5

# tips PERIOD FROM-TO AMOUNT
tips lunch  11:00-15:00 182.50
tips dinner 17:00-23:00 641.35
tips late   23:00-01:00  58.00

# shift PERSON ROLE FROM-TO
shift Ana      server    11:00-15:00
shift Ana      server    17:00-22:00
shift Ben      busser    11:30-19:00
shift Ben      server    19:00-23:00
shift Carmen   bartender 17:00-01:00
shift Mary Ann server    18:00-00:30

# drawer VALUE x COUNT
drawer 50   x 3
drawer 20   x 31
drawer 10   x 6
drawer 5    x 9
drawer 1    x 14
drawer 0.25 x 7
drawer 0.10 x 3
