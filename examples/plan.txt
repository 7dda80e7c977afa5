Jobs planned: 4 of 7. Technicians sailing: 6 of 7.

TIMETABLE
Arrive  Transfer  Leave  Place    Waves   Aboard  Action    Job              Who
-       -         06:30  Harbour  -       6       board     -                Ann, Bo, Cai, Dee, Eli, Fay
07:13   07:13     07:23  A2       0.80 m  4       drop off  Gearbox oil      Cai, Eli
07:26   07:26     07:36  B1       0.80 m  2       drop off  Blade repair     Dee, Fay
07:41   07:41     07:51  B3       0.80 m  0       drop off  Yaw sensor       Ann, Bo
07:51   09:51     10:01  B3       1.00 m  2       pick up   Yaw sensor       Ann, Bo
10:08   10:08     10:18  A1       1.00 m  0       drop off  Converter fault  Ann, Bo
10:21   12:36     12:46  B1       1.20 m  2       pick up   Blade repair     Dee, Fay
12:49   12:49     12:59  A1       1.20 m  4       pick up   Converter fault  Ann, Bo
13:02   13:02     13:12  A2       1.40 m  6       pick up   Gearbox oil      Cai, Eli
13:55   -         -      Harbour  -       0       land      -                Ann, Bo, Cai, Dee, Eli, Fay

LEFT FOR ANOTHER DAY
Bolt check      F9
Annual service  B3
Scour survey    A2
