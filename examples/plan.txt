Jobs planned: 3 of 7. Technicians sailing: 4 of 7.

TIMETABLE
Arrive  Transfer  Leave  Place    Waves   Aboard  Action    Job              Who
-       -         06:30  Harbour  -       4       board     -                Ann, Bo, Dee, Gus
07:33   07:33     07:43  F9       0.80 m  2       drop off  Bolt check       Bo, Dee
07:43   10:43     10:53  F9       1.00 m  4       pick up   Bolt check       Bo, Dee
11:17   11:17     11:27  A1       1.10 m  2       drop off  Converter fault  Ann, Bo
11:34   11:34     11:44  B3       1.10 m  0       drop off  Yaw sensor       Dee, Gus
11:44   13:44     13:54  B3       1.40 m  2       pick up   Yaw sensor       Dee, Gus
14:01   14:01     14:11  A1       1.50 m  4       pick up   Converter fault  Ann, Bo
14:52   -         -      Harbour  -       0       land      -                Ann, Bo, Dee, Gus

LEFT FOR ANOTHER DAY
Gearbox oil     A2
Blade repair    B1
Annual service  B3
Scour survey    A2
