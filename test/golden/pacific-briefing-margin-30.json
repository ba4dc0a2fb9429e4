{
  "gaps": [
    {
      "start": {
        "time": "2027-01-06T11:50:08.025138Z",
        "position": {
          "lat": 34.93061851693649,
          "lon": 158.76638991005822
        },
        "flown_nm": 900.0000000949033
      },
      "end": {
        "time": "2027-01-06T12:24:01.073686Z",
        "position": {
          "lat": 34.12212964535097,
          "lon": 164.27829938795804
        },
        "flown_nm": 1176.8972054143637
      }
    },
    {
      "start": {
        "time": "2027-01-06T13:39:46.384483Z",
        "position": {
          "lat": 31.482214004070986,
          "lon": 176.30946449303295
        },
        "flown_nm": 1803.99465135451
      },
      "end": {
        "time": "2027-01-06T14:52:31.395438Z",
        "position": {
          "lat": 27.95496466359922,
          "lon": -172.7284398610889
        },
        "flown_nm": 2413.197746628818
      }
    }
  ],
  "stretches": [
    {
      "start": {
        "time": "2027-01-06T10:00:00.000Z",
        "position": {
          "lat": 35.77,
          "lon": 140.39
        },
        "flown_nm": 0
      },
      "end": {
        "time": "2027-01-06T11:50:08.025138Z",
        "position": {
          "lat": 34.93061851693649,
          "lon": 158.76638991005822
        },
        "flown_nm": 900.0000000949033
      },
      "status": "covered",
      "airport": {
        "index": 0,
        "name": "Narita"
      },
      "equal_time_point": false,
      "longest": {
        "nm": 899.9999999587052,
        "minutes": 134.99999999380577
      },
      "window": {
        "earliest": "2027-01-06T09:30:00.000Z",
        "latest": "2027-01-06T14:35:08.025137Z"
      }
    },
    {
      "start": {
        "time": "2027-01-06T11:50:08.025138Z",
        "position": {
          "lat": 34.93061851693649,
          "lon": 158.76638991005822
        },
        "flown_nm": 900.0000000949033
      },
      "end": {
        "time": "2027-01-06T12:00:21.463055Z",
        "position": {
          "lat": 34.712853917375874,
          "lon": 160.44060390447785
        },
        "flown_nm": 983.5490353707156
      },
      "status": "out_of_reach",
      "airport": {
        "index": 0,
        "name": "Narita"
      },
      "equal_time_point": false,
      "longest": {
        "nm": 983.5490352345178,
        "minutes": 147.53235528517766
      },
      "window": null
    },
    {
      "start": {
        "time": "2027-01-06T12:00:21.463055Z",
        "position": {
          "lat": 34.712853917375874,
          "lon": 160.44060390447785
        },
        "flown_nm": 983.5490353707156
      },
      "end": {
        "time": "2027-01-06T12:24:01.073686Z",
        "position": {
          "lat": 34.12212964535097,
          "lon": 164.27829938795804
        },
        "flown_nm": 1176.8972054143637
      },
      "status": "out_of_reach",
      "airport": {
        "index": 1,
        "name": "Wake Island"
      },
      "equal_time_point": false,
      "longest": {
        "nm": 983.5490352414821,
        "minutes": 147.53235528622233
      },
      "window": null
    },
    {
      "start": {
        "time": "2027-01-06T12:24:01.073686Z",
        "position": {
          "lat": 34.12212964535097,
          "lon": 164.27829938795804
        },
        "flown_nm": 1176.8972054143637
      },
      "end": {
        "time": "2027-01-06T13:39:46.384483Z",
        "position": {
          "lat": 31.482214004070986,
          "lon": 176.30946449303295
        },
        "flown_nm": 1803.99465135451
      },
      "status": "covered",
      "airport": {
        "index": 1,
        "name": "Wake Island"
      },
      "equal_time_point": false,
      "longest": {
        "nm": 899.9999999634334,
        "minutes": 134.999999994515
      },
      "window": {
        "earliest": "2027-01-06T14:09:01.073686Z",
        "latest": "2027-01-06T16:24:46.384482Z"
      }
    },
    {
      "start": {
        "time": "2027-01-06T13:39:46.384483Z",
        "position": {
          "lat": 31.482214004070986,
          "lon": 176.30946449303295
        },
        "flown_nm": 1803.99465135451
      },
      "end": {
        "time": "2027-01-06T14:52:31.395438Z",
        "position": {
          "lat": 27.95496466359922,
          "lon": -172.7284398610889
        },
        "flown_nm": 2413.197746628818
      },
      "status": "closed",
      "airport": {
        "index": 2,
        "name": "Midway"
      },
      "equal_time_point": false,
      "longest": {
        "nm": 383.09330032448617,
        "minutes": 57.46399504867293
      },
      "window": null
    },
    {
      "start": {
        "time": "2027-01-06T14:52:31.395438Z",
        "position": {
          "lat": 27.95496466359922,
          "lon": -172.7284398610889
        },
        "flown_nm": 2413.197746628818
      },
      "end": {
        "time": "2027-01-06T16:40:00.000Z",
        "position": {
          "lat": 21.32,
          "lon": -157.92
        },
        "flown_nm": 3313.1977465991326
      },
      "status": "covered",
      "airport": {
        "index": 3,
        "name": "Honolulu"
      },
      "equal_time_point": false,
      "longest": {
        "nm": 899.9999999703143,
        "minutes": 134.99999999554714
      },
      "window": {
        "earliest": "2027-01-06T16:10:00.000Z",
        "latest": "2027-01-06T17:37:31.395438Z"
      }
    }
  ],
  "longest_covered": {
    "nm": 899.9999999703143,
    "minutes": 134.99999999554714
  }
}
