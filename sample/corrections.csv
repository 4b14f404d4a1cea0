station,hour_ending,reported,temp_c,rain_mm
ENBR,2026-11-05T15:00:00Z,2026-11-06T09:30:00Z,6.4,0.8
