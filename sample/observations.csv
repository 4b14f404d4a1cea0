station,hour_ending,reported,temp_c,rain_mm
ENBR,2026-11-01T00:00:00Z,2026-11-01T00:05:00Z,3.6,0
ENBR,2026-11-01T01:00:00Z,2026-11-01T01:05:00Z,3.3,0
ENBR,2026-11-01T02:00:00Z,2026-11-01T02:05:00Z,3.1,0
ENBR,2026-11-01T03:00:00Z,2026-11-01T03:05:00Z,3.0,0
ENBR,2026-11-01T04:00:00Z,2026-11-01T04:05:00Z,3.1,0
ENBR,2026-11-01T05:00:00Z,2026-11-01T05:05:00Z,3.3,0
ENBR,2026-11-01T06:00:00Z,2026-11-01T06:05:00Z,3.6,0
ENBR,2026-11-01T07:00:00Z,2026-11-01T07:05:00Z,4.0,0
ENBR,2026-11-01T08:00:00Z,2026-11-01T08:05:00Z,4.5,0
ENBR,2026-11-01T09:00:00Z,2026-11-01T09:05:00Z,5.0,0
ENBR,2026-11-01T10:00:00Z,2026-11-01T10:05:00Z,5.5,0
ENBR,2026-11-01T11:00:00Z,2026-11-01T11:05:00Z,6.0,0
ENBR,2026-11-01T12:00:00Z,2026-11-01T12:05:00Z,6.4,0
ENBR,2026-11-01T13:00:00Z,2026-11-01T13:05:00Z,6.7,0
ENBR,2026-11-01T14:00:00Z,2026-11-01T14:05:00Z,6.9,0
ENBR,2026-11-01T15:00:00Z,2026-11-01T15:05:00Z,7.0,0
ENBR,2026-11-01T16:00:00Z,2026-11-01T16:05:00Z,6.9,0
ENBR,2026-11-01T17:00:00Z,2026-11-01T17:05:00Z,6.7,0
ENBR,2026-11-01T18:00:00Z,2026-11-01T18:05:00Z,6.4,0
ENBR,2026-11-01T19:00:00Z,2026-11-01T19:05:00Z,6.0,0
ENBR,2026-11-01T20:00:00Z,2026-11-01T20:05:00Z,5.5,0
ENBR,2026-11-01T21:00:00Z,2026-11-01T21:05:00Z,5.0,0
ENBR,2026-11-01T22:00:00Z,2026-11-01T22:05:00Z,4.5,0
ENBR,2026-11-01T23:00:00Z,2026-11-01T23:05:00Z,4.0,0
ENBR,2026-11-02T00:00:00Z,2026-11-02T00:05:00Z,4.7,0
ENBR,2026-11-02T01:00:00Z,2026-11-02T01:05:00Z,4.3,0
ENBR,2026-11-02T02:00:00Z,2026-11-02T02:05:00Z,4.1,0
ENBR,2026-11-02T03:00:00Z,2026-11-02T03:05:00Z,4.0,0
ENBR,2026-11-02T04:00:00Z,2026-11-02T04:05:00Z,4.1,0
ENBR,2026-11-02T05:00:00Z,2026-11-02T05:05:00Z,4.3,0
ENBR,2026-11-02T06:00:00Z,2026-11-02T06:05:00Z,4.7,0
ENBR,2026-11-02T07:00:00Z,2026-11-02T07:05:00Z,5.2,0
ENBR,2026-11-02T08:00:00Z,2026-11-02T08:05:00Z,5.9,0
ENBR,2026-11-02T09:00:00Z,2026-11-02T09:05:00Z,6.5,0.6
ENBR,2026-11-02T10:00:00Z,2026-11-02T10:05:00Z,7.1,0.6
ENBR,2026-11-02T11:00:00Z,2026-11-02T11:05:00Z,7.8,0.6
ENBR,2026-11-02T12:00:00Z,2026-11-02T12:05:00Z,8.3,0.6
ENBR,2026-11-02T13:00:00Z,2026-11-02T13:05:00Z,8.7,0.6
ENBR,2026-11-02T14:00:00Z,2026-11-02T14:05:00Z,8.9,0
ENBR,2026-11-02T15:00:00Z,2026-11-02T15:05:00Z,9.0,0
ENBR,2026-11-02T16:00:00Z,2026-11-02T16:05:00Z,8.9,0
ENBR,2026-11-02T17:00:00Z,2026-11-02T17:05:00Z,8.7,0
ENBR,2026-11-02T18:00:00Z,2026-11-02T18:05:00Z,8.3,0
ENBR,2026-11-02T19:00:00Z,2026-11-02T19:05:00Z,7.8,0
ENBR,2026-11-02T20:00:00Z,2026-11-02T20:05:00Z,7.1,0
ENBR,2026-11-02T21:00:00Z,2026-11-02T21:05:00Z,6.5,0
ENBR,2026-11-02T22:00:00Z,2026-11-02T22:05:00Z,5.9,0
ENBR,2026-11-02T23:00:00Z,2026-11-02T23:05:00Z,5.2,0
ENBR,2026-11-03T00:00:00Z,2026-11-03T00:05:00Z,5.4,0
ENBR,2026-11-03T01:00:00Z,2026-11-03T01:05:00Z,5.2,0
ENBR,2026-11-03T02:00:00Z,2026-11-03T02:05:00Z,5.1,0
ENBR,2026-11-03T03:00:00Z,2026-11-03T03:05:00Z,5.0,0
ENBR,2026-11-03T04:00:00Z,2026-11-03T04:05:00Z,5.1,0
ENBR,2026-11-03T05:00:00Z,2026-11-03T05:05:00Z,5.2,0
ENBR,2026-11-03T06:00:00Z,2026-11-03T06:05:00Z,5.4,0
ENBR,2026-11-03T07:00:00Z,2026-11-03T07:05:00Z,5.8,0
ENBR,2026-11-03T08:00:00Z,2026-11-03T08:05:00Z,6.1,0
ENBR,2026-11-03T09:00:00Z,2026-11-03T09:05:00Z,6.5,0.6
ENBR,2026-11-03T10:00:00Z,2026-11-03T10:05:00Z,6.9,0.6
ENBR,2026-11-03T11:00:00Z,2026-11-03T11:05:00Z,7.2,0.6
ENBR,2026-11-03T12:00:00Z,2026-11-03T12:05:00Z,7.6,0.6
ENBR,2026-11-03T13:00:00Z,2026-11-03T13:05:00Z,7.8,0.6
ENBR,2026-11-03T14:00:00Z,2026-11-03T14:05:00Z,7.9,0
ENBR,2026-11-03T15:00:00Z,2026-11-03T15:05:00Z,8.0,0
ENBR,2026-11-03T16:00:00Z,2026-11-03T16:05:00Z,7.9,0
ENBR,2026-11-03T17:00:00Z,2026-11-03T17:05:00Z,7.8,0
ENBR,2026-11-03T18:00:00Z,2026-11-03T18:05:00Z,7.6,0
ENBR,2026-11-03T19:00:00Z,2026-11-03T19:05:00Z,7.3,0
ENBR,2026-11-03T20:00:00Z,2026-11-03T20:05:00Z,6.9,0
ENBR,2026-11-03T21:00:00Z,2026-11-03T21:05:00Z,6.5,0
ENBR,2026-11-03T22:00:00Z,2026-11-03T22:05:00Z,6.1,0
ENBR,2026-11-03T23:00:00Z,2026-11-03T23:05:00Z,5.8,0
ENBR,2026-11-04T00:00:00Z,2026-11-04T00:05:00Z,0.7,0
ENBR,2026-11-04T01:00:00Z,2026-11-04T01:05:00Z,0.3,0
ENBR,2026-11-04T02:00:00Z,2026-11-04T02:05:00Z,0.1,0
ENBR,2026-11-04T03:00:00Z,2026-11-04T03:05:00Z,0.0,0
ENBR,2026-11-04T04:00:00Z,2026-11-04T04:05:00Z,0.1,0
ENBR,2026-11-04T05:00:00Z,2026-11-04T05:05:00Z,0.3,0
ENBR,2026-11-04T06:00:00Z,2026-11-04T06:05:00Z,0.7,0
ENBR,2026-11-04T07:00:00Z,2026-11-04T07:05:00Z,1.2,0
ENBR,2026-11-04T08:00:00Z,2026-11-04T08:05:00Z,1.9,0
ENBR,2026-11-04T09:00:00Z,2026-11-04T09:05:00Z,2.5,0
ENBR,2026-11-04T10:00:00Z,2026-11-04T10:05:00Z,3.1,0
ENBR,2026-11-04T11:00:00Z,2026-11-04T11:05:00Z,3.7,0
ENBR,2026-11-04T12:00:00Z,2026-11-04T12:05:00Z,4.3,0
ENBR,2026-11-04T13:00:00Z,2026-11-04T13:05:00Z,4.7,0
ENBR,2026-11-04T14:00:00Z,2026-11-04T14:05:00Z,4.9,0
ENBR,2026-11-04T15:00:00Z,2026-11-04T15:05:00Z,5.0,0
ENBR,2026-11-04T16:00:00Z,2026-11-04T16:05:00Z,4.9,0
ENBR,2026-11-04T17:00:00Z,2026-11-04T17:05:00Z,4.7,0
ENBR,2026-11-04T18:00:00Z,2026-11-04T18:05:00Z,4.3,0
ENBR,2026-11-04T19:00:00Z,2026-11-04T19:05:00Z,3.8,0
ENBR,2026-11-04T20:00:00Z,2026-11-04T20:05:00Z,3.1,0
ENBR,2026-11-04T21:00:00Z,2026-11-04T21:05:00Z,2.5,0
ENBR,2026-11-04T22:00:00Z,2026-11-04T22:05:00Z,1.9,0
ENBR,2026-11-04T23:00:00Z,2026-11-04T23:05:00Z,1.2,0
ENBR,2026-11-05T00:00:00Z,2026-11-05T00:05:00Z,2.6,0
ENBR,2026-11-05T01:00:00Z,2026-11-05T01:05:00Z,2.3,0
ENBR,2026-11-05T02:00:00Z,2026-11-05T02:05:00Z,2.1,0
ENBR,2026-11-05T03:00:00Z,2026-11-05T03:05:00Z,2.0,0
ENBR,2026-11-05T04:00:00Z,2026-11-05T04:05:00Z,2.1,0
ENBR,2026-11-05T05:00:00Z,2026-11-05T05:05:00Z,2.3,0
ENBR,2026-11-05T06:00:00Z,2026-11-05T06:05:00Z,2.6,0
ENBR,2026-11-05T07:00:00Z,2026-11-05T07:05:00Z,3.0,0
ENBR,2026-11-05T08:00:00Z,2026-11-05T08:05:00Z,3.5,0
ENBR,2026-11-05T09:00:00Z,2026-11-05T09:05:00Z,4.0,0
ENBR,2026-11-05T10:00:00Z,2026-11-05T10:05:00Z,4.5,0
ENBR,2026-11-05T11:00:00Z,2026-11-05T11:05:00Z,5.0,0
ENBR,2026-11-05T12:00:00Z,2026-11-05T12:05:00Z,5.4,0
ENBR,2026-11-05T13:00:00Z,2026-11-05T13:05:00Z,5.7,0
ENBR,2026-11-05T14:00:00Z,2026-11-05T14:05:00Z,5.9,0
ENBR,2026-11-05T15:00:00Z,2026-11-05T15:05:00Z,6.0,0
ENBR,2026-11-05T16:00:00Z,2026-11-05T16:05:00Z,5.9,0
ENBR,2026-11-05T17:00:00Z,2026-11-05T17:05:00Z,5.7,0
ENBR,2026-11-05T18:00:00Z,2026-11-05T18:05:00Z,5.4,0
ENBR,2026-11-05T19:00:00Z,2026-11-05T19:05:00Z,5.0,0
ENBR,2026-11-05T20:00:00Z,2026-11-05T20:05:00Z,4.5,0
ENBR,2026-11-05T21:00:00Z,2026-11-05T21:05:00Z,4.0,0
ENBR,2026-11-05T22:00:00Z,2026-11-05T22:05:00Z,3.5,0
ENBR,2026-11-05T23:00:00Z,2026-11-05T23:05:00Z,3.0,0
