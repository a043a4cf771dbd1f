trip_id,start_time,end_time,headway_secs,exact_times
1-hospital,06:00:00,09:00:00,1200,1
1-hospital,09:00:00,22:01:00,1800,1
1-airport,06:10:00,09:00:00,1200,1
1-airport,09:15:00,21:00:00,1800,1
1-saturday,07:00:00,22:01:00,1800,1
1-sunday,09:20:00,21:21:00,3600,1
1-night,22:50:00,26:51:00,3600,1
1-back-hospital,06:30:00,22:31:00,1800,1
1-back-airport,06:39:00,21:40:00,1800,1
1-back-saturday,07:30:00,22:31:00,1800,1
1-back-sunday,09:50:00,21:51:00,3600,1
2-early,07:05:00,18:06:00,3600,1
2-late,07:25:00,18:26:00,3600,1
