Jobs planned: 4 of 7. Technicians sailing: 6 of 7.

TIMETABLE
Arrive  Transfer  Leave  Place    Waves   Aboard  Action    Job              Who
-       -         06:30  Harbour  -       6       board     -                Ann, Bo, Cai, Dee, Eli, Fay
07:13   07:13     07:23  A2       0.80 m  4       drop off  Gearbox oil      Cai, Eli
07:26   07:26     07:36  B1       0.80 m  2       drop off  Blade repair     Dee, Fay
07:41   07:41     07:51  B3       0.80 m  0       drop off  Yaw sensor       Ann, Bo
07:51   09:51     10:01  B3       1.00 m  2       pick up   Yaw sensor       Ann, Bo
10:08   10:08     10:18  A1       1.00 m  0       drop off  Converter fault  Ann, Bo
10:21   12:36     12:46  B1       1.20 m  2       pick up   Blade repair     Dee, Fay
12:49   12:49     12:59  A1       1.20 m  4       pick up   Converter fault  Ann, Bo
13:02   13:02     13:12  A2       1.40 m  6       pick up   Gearbox oil      Cai, Eli
13:55   -         -      Harbour  -       0       land      -                Ann, Bo, Cai, Dee, Eli, Fay

WHO IS WHERE
Ann  06:30-07:41  aboard
Ann  07:41-07:51  crossing to B3
Ann  07:51-09:51  on B3 for Yaw sensor
Ann  09:51-10:01  crossing from B3
Ann  10:01-10:08  aboard
Ann  10:08-10:18  crossing to A1
Ann  10:18-12:49  on A1 for Converter fault
Ann  12:49-12:59  crossing from A1
Ann  12:59-13:55  aboard
Bo   06:30-07:41  aboard
Bo   07:41-07:51  crossing to B3
Bo   07:51-09:51  on B3 for Yaw sensor
Bo   09:51-10:01  crossing from B3
Bo   10:01-10:08  aboard
Bo   10:08-10:18  crossing to A1
Bo   10:18-12:49  on A1 for Converter fault
Bo   12:49-12:59  crossing from A1
Bo   12:59-13:55  aboard
Cai  06:30-07:13  aboard
Cai  07:13-07:23  crossing to A2
Cai  07:23-13:02  on A2 for Gearbox oil
Cai  13:02-13:12  crossing from A2
Cai  13:12-13:55  aboard
Dee  06:30-07:26  aboard
Dee  07:26-07:36  crossing to B1
Dee  07:36-12:36  on B1 for Blade repair
Dee  12:36-12:46  crossing from B1
Dee  12:46-13:55  aboard
Eli  06:30-07:13  aboard
Eli  07:13-07:23  crossing to A2
Eli  07:23-13:02  on A2 for Gearbox oil
Eli  13:02-13:12  crossing from A2
Eli  13:12-13:55  aboard
Fay  06:30-07:26  aboard
Fay  07:26-07:36  crossing to B1
Fay  07:36-12:36  on B1 for Blade repair
Fay  12:36-12:46  crossing from B1
Fay  12:46-13:55  aboard
Gus  all day      ashore

LEFT FOR ANOTHER DAY
Bolt check      F9  no room was found for it in this plan
Annual service  B3  no calm spell is long enough
Scour survey    A2  nobody has the skill "diving"
