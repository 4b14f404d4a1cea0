place,date,source,issued,high_c,low_c,rain_percent
Bergen,2026-11-03,automatic,2026-11-02T05:00:00Z,9.5,4,70
Bergen,2026-11-03,edited,2026-11-02T07:10:00Z,8.5,,90
Bergen,2026-11-04,automatic,2026-11-02T05:00:00Z,6,2,30
Bergen,2026-11-04,edited,2026-11-02T07:10:00Z,7.5,1,70
Bergen,2026-11-04,automatic,2026-11-03T05:00:00Z,6.5,1.5,30
Bergen,2026-11-04,edited,2026-11-03T06:45:00Z,5,0.5,10
Bergen,2026-11-05,automatic,2026-11-03T05:00:00Z,8,3,30
Bergen,2026-11-05,automatic,2026-11-04T05:00:00Z,7,2.5,30
Bergen,2026-11-05,edited,2026-11-04T07:20:00Z,6,,70
Bergen,2026-11-05,edited,2026-11-05T08:00:00Z,6.5,,90
Bergen,2026-11-06,automatic,2026-11-04T05:00:00Z,8,4,70
