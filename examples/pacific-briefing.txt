2 gaps in diversion coverage

Gap 1: 33 min 53.048548 s, 276.897 nm
  from 2027-01-06T11:50:08.025138Z  34.930619N 158.766390E  900.000 nm along the route
  to   2027-01-06T12:24:01.073686Z  34.122130N 164.278299E  1176.897 nm along the route

Gap 2: 13 min 48.846182 s, 115.678 nm
  from 2027-01-06T14:38:42.549256Z  28.692810N 174.750326W  2297.520 nm along the route
  to   2027-01-06T14:52:31.395438Z  27.954965N 172.728440W  2413.198 nm along the route

Stretch 1: covered by airports[0], Narita
  from 2027-01-06T10:00:00.000000Z  35.770000N 140.390000E  0.000 nm along the route
  to   2027-01-06T11:50:08.025138Z  34.930619N 158.766390E  900.000 nm along the route
  longest diversion: 900.000 nm, 135.000 minutes
  arrival window: 2027-01-06T10:00:00.000000Z to 2027-01-06T14:05:08.025137Z

Stretch 2: out of reach, in Gap 1; the nearest is airports[0], Narita
  from 2027-01-06T11:50:08.025138Z  34.930619N 158.766390E  900.000 nm along the route
  to   2027-01-06T12:00:21.463055Z  34.712854N 160.440604E  983.549 nm along the route
  longest diversion: 983.549 nm, 147.532 minutes

Stretch 3: out of reach, in Gap 1; the nearest is airports[1], Wake Island
  from 2027-01-06T12:00:21.463055Z  34.712854N 160.440604E  983.549 nm along the route
  to   2027-01-06T12:24:01.073686Z  34.122130N 164.278299E  1176.897 nm along the route
  longest diversion: 983.549 nm, 147.532 minutes

Stretch 4: covered by airports[1], Wake Island
  from 2027-01-06T12:24:01.073686Z  34.122130N 164.278299E  1176.897 nm along the route
  to   2027-01-06T12:41:50.516556Z  33.599196N 167.131189E  1322.553 nm along the route
  longest diversion: 900.000 nm, 135.000 minutes
  arrival window: 2027-01-06T14:39:01.073686Z to 2027-01-06T14:50:51.722793Z

Stretch 5: covered by airports[2], Midway
  starts at an equal-time point
  from 2027-01-06T12:41:50.516556Z  33.599196N 167.131189E  1322.553 nm along the route
  to   2027-01-06T14:38:42.549256Z  28.692810N 174.750326W  2297.520 nm along the route
  longest diversion: 860.134 nm, 129.020 minutes
  arrival window: 2027-01-06T14:31:39.551754Z to 2027-01-06T14:59:59.999998Z

Stretch 6: closed on arrival, in Gap 2; the nearest is airports[2], Midway
  from 2027-01-06T14:38:42.549256Z  28.692810N 174.750326W  2297.520 nm along the route
  to   2027-01-06T14:52:31.395438Z  27.954965N 172.728440W  2413.198 nm along the route
  longest diversion: 246.837 nm, 37.026 minutes

Stretch 7: covered by airports[3], Honolulu
  from 2027-01-06T14:52:31.395438Z  27.954965N 172.728440W  2413.198 nm along the route
  to   2027-01-06T16:40:00.000000Z  21.320000N 157.920000W  3313.198 nm along the route
  longest diversion: 900.000 nm, 135.000 minutes
  arrival window: 2027-01-06T16:40:00.000000Z to 2027-01-06T17:07:31.395438Z

Longest covered diversion: 900.000 nm, 135.000 minutes
