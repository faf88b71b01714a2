date 2027-01-08
role server 1.00
role bar 1.25
role busser 0.50
tips dinner 16:00-00:00 4817.20
shift P01 server 17:45-22:35
shift P02 server 20:55-00:00
shift P03 server 20:40-21:40
shift P04 bar 17:20-22:10
shift P05 server 16:20-17:50
shift P06 server 17:30-20:30
shift P07 busser 20:55-22:45
shift P08 server 19:05-21:50
shift P09 busser 18:40-21:00
shift P10 bar 18:40-22:30
shift P11 server 18:10-19:50
shift P12 server 20:05-21:55
shift P13 busser 17:35-23:35
shift P14 busser 19:25-20:40
shift P15 busser 18:00-23:10
shift P16 server 20:00-00:00
shift P17 server 20:40-22:20
shift P18 bar 18:25-22:40
shift P19 server 19:40-00:00
shift P20 bar 18:30-00:00
shift P21 bar 17:00-20:25
shift P22 server 18:50-20:30
shift P23 bar 16:50-22:00
shift P24 busser 17:00-19:40
shift P25 busser 20:30-00:00
shift P26 busser 20:55-00:00
shift P27 bar 18:20-22:15
shift P28 server 16:45-19:20
shift P29 bar 19:15-23:45
shift P30 busser 17:55-23:30
shift P31 busser 18:35-00:00
shift P32 bar 20:50-00:00
shift P33 busser 17:10-18:30
shift P34 busser 19:25-00:00
shift P35 busser 19:25-23:30
shift P36 busser 19:30-23:50
shift P37 server 16:35-23:15
shift P38 bar 18:45-22:25
shift P39 server 17:25-22:30
shift P40 server 19:00-00:00
shift P41 busser 17:45-19:45
shift P42 server 20:35-23:55
shift P43 bar 17:30-18:55
shift P44 busser 19:50-23:10
shift P45 server 18:05-20:35
shift P46 server 20:00-00:00
shift P47 busser 16:15-22:40
shift P48 busser 16:00-19:50
shift P49 busser 16:20-20:05
shift P50 server 18:55-00:00
shift P51 bar 20:40-00:00
shift P52 server 19:25-00:00
shift P53 server 20:15-00:00
shift P54 busser 20:55-00:00
shift P55 bar 16:05-20:35
shift P56 busser 16:50-20:05
shift P57 server 19:10-00:00
shift P58 server 19:45-00:00
shift P59 server 20:10-23:20
shift P60 server 16:30-18:00
shift P61 server 17:45-22:05
shift P62 server 19:10-21:30
shift P63 busser 17:50-19:55
shift P64 server 18:05-00:00
shift P65 bar 19:25-00:00
shift P66 server 19:50-22:50
shift P67 bar 16:30-21:00
shift P68 bar 16:45-19:40
shift P69 server 16:40-17:55
shift P70 server 17:45-23:35
shift P71 server 18:00-20:45
shift P72 bar 19:05-22:40
shift P73 bar 19:00-00:00
shift P74 server 20:50-00:00
shift P75 server 18:35-23:25
shift P76 bar 19:25-22:30
shift P77 server 18:35-23:40
shift P78 server 19:00-00:00
shift P79 server 18:50-00:00
shift P80 bar 16:30-17:55
shift P81 server 18:30-22:25
shift P82 bar 17:20-21:55
shift P83 server 18:00-00:00
shift P84 server 17:20-20:05
shift P85 busser 18:30-00:00
shift P86 bar 17:35-00:00
shift P87 busser 17:20-22:15
shift P88 server 16:55-19:15
shift P89 bar 20:20-22:55
shift P90 server 17:05-21:45
shift P91 server 16:30-20:45
shift P92 busser 17:35-19:55
shift P93 busser 17:45-21:35
shift P94 busser 17:45-23:00
shift P95 server 20:35-00:00
shift P96 bar 20:45-00:00
shift P97 server 20:30-00:00
shift P98 busser 17:45-21:55
shift P99 busser 17:00-20:50
shift P100 server 16:25-18:40
drawer 100.00 x 4
drawer 50.00 x 25
drawer 20.00 x 90
drawer 10.00 x 4
drawer 5.00 x 1
drawer 1.00 x 116
drawer 0.25 x 33
drawer 0.10 x 42
