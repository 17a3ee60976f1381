6 parcels, 17 scans, 2 shared loads. Times are in UTC.

LOADS
Load  From   Left              To       Arrived           Scanned
L1    Leeds  2027-01-04 08:07  Derby    2027-01-04 10:30        3
L2    Derby  2027-01-04 14:05  Bristol  2027-01-04 17:15        2

JOURNEYS
P1
  2027-01-04 08:00  departed   Leeds
                    rode       L1 Leeds -> Derby
  2027-01-04 10:30  arrived    Derby
  2027-01-04 14:00  departed   Derby
                    rode       L2 Derby -> Bristol
  2027-01-04 17:15  arrived    Bristol
  2027-01-05 11:00  delivered  Bristol

P2
  2027-01-04 08:04  departed   Leeds
                    rode       L1 Leeds -> Derby
  2027-01-04 10:32  arrived    Derby
  2027-01-04 14:05  departed   Derby
                    rode       L2 Derby -> Bristol
  2027-01-04 17:18  arrived    Bristol
  2027-01-05 13:40  delivered  Bristol

P3
  2027-01-04 07:10  seen       Leeds
                    INFERRED   L1 Leeds -> Derby, 2027-01-04 08:07 to 10:30
                    INFERRED   L2 Derby -> Bristol, 2027-01-04 14:05 to 17:21
  2027-01-04 17:21  arrived    Bristol
  2027-01-06 09:15  delivered  Bristol

P4
  2027-01-04 08:07  departed   Leeds
                    rode       L1 Leeds -> Derby
  2027-01-04 10:36  arrived    Derby

P5
  2027-01-04 08:10  departed   Leeds
                    INFERRED   L1 Leeds -> Derby, 2027-01-04 08:10 to 10:30, but never scanned off

P6
  2027-01-05 06:00  seen       Exeter

SEARCH LIST as of 2027-01-06 09:15, most overdue first
P5: 1d 22h overdue, left behind
  Look        at Derby, on the vehicle, or on the dock at Leeds
  Last scan   departed Leeds, 2027-01-04 08:10
  Last load   INFERRED L1 Leeds -> Derby, which arrived 2027-01-04 10:30
  Companions  3 of 4 scanned farther along
              3 next appeared at Bristol, from 2027-01-04 17:15

P4: 1d 15h overdue, left behind
  Look        at Derby
  Last scan   arrived Derby, 2027-01-04 10:36
  Last load   L1 Leeds -> Derby, which arrived 2027-01-04 10:30
  Companions  3 of 4 scanned farther along
              3 next appeared at Bristol, from 2027-01-04 17:15

P6: 3h 15m overdue, quiet
  Look        at Exeter
  Last scan   seen Exeter, 2027-01-05 06:00
  Last load   none found
