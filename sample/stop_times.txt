trip_id,arrival_time,departure_time,stop_id,stop_sequence,pickup_type,drop_off_type
1-hospital,06:00:00,06:00:00,satama,1,,
1-hospital,06:03:00,06:03:00,kauppatori,2,,
1-hospital,06:05:00,06:05:00,kirkko,3,,
1-hospital,06:08:00,06:08:00,mk1,4,,
1-hospital,06:12:00,06:12:00,yliopisto,5,,
1-hospital,06:15:00,06:15:00,jaahalli,6,,
1-hospital,06:18:00,06:18:00,myllymaki,7,,
1-hospital,06:22:00,06:22:00,sairaala,8,,
1-airport,06:10:00,06:10:00,satama,1,,
1-airport,06:13:00,06:13:00,kauppatori,2,,
1-airport,06:15:00,06:15:00,kirkko,3,,
1-airport,06:18:00,06:18:00,mk1,4,,
1-airport,06:22:00,06:22:00,yliopisto,5,,
1-airport,06:25:00,06:25:00,jaahalli,6,,
1-airport,06:30:00,06:30:00,teollisuustie,7,,
1-airport,06:38:00,06:38:00,lentoasema,8,,
1-express-1,05:15:00,05:15:00,satama,1,,
1-express-1,05:18:00,05:18:00,kauppatori,2,,
1-express-1,05:21:00,05:21:00,mk1,3,,
1-express-1,05:35:00,05:35:00,lentoasema,4,,
1-express-2,15:40:00,15:40:00,satama,1,,
1-express-2,15:43:00,15:43:00,kauppatori,2,,
1-express-2,15:46:00,15:46:00,mk1,3,,
1-express-2,16:00:00,16:00:00,lentoasema,4,,
1-express-sat,05:15:00,05:15:00,satama,1,,
1-express-sat,05:18:00,05:18:00,kauppatori,2,,
1-express-sat,05:21:00,05:21:00,mk1,3,,
1-express-sat,05:35:00,05:35:00,lentoasema,4,,
1-saturday,07:00:00,07:00:00,satama,1,,
1-saturday,07:03:00,07:03:00,kauppatori,2,,
1-saturday,07:05:00,07:05:00,kirkko,3,,
1-saturday,07:08:00,07:08:00,mk1,4,,
1-saturday,07:12:00,07:12:00,yliopisto,5,,
1-saturday,07:15:00,07:15:00,jaahalli,6,,
1-saturday,07:18:00,07:18:00,myllymaki,7,,
1-saturday,07:22:00,07:22:00,sairaala,8,,
1-sunday,09:20:00,09:20:00,satama,1,,
1-sunday,09:23:00,09:23:00,kauppatori,2,,
1-sunday,09:25:00,09:25:00,kirkko,3,,
1-sunday,09:28:00,09:28:00,mk1,4,,
1-sunday,09:32:00,09:32:00,yliopisto,5,,
1-sunday,09:35:00,09:35:00,jaahalli,6,,
1-sunday,09:38:00,09:38:00,myllymaki,7,,
1-sunday,09:42:00,09:42:00,sairaala,8,,
1-night,22:50:00,22:50:00,satama,1,,
1-night,22:53:00,22:53:00,kauppatori,2,,
1-night,22:55:00,22:55:00,kirkko,3,,
1-night,22:58:00,22:58:00,mk1,4,,
1-night,23:02:00,23:02:00,yliopisto,5,,
1-night,23:05:00,23:05:00,jaahalli,6,,
1-night,23:08:00,23:08:00,myllymaki,7,,
1-night,23:12:00,23:12:00,sairaala,8,,
1-back-hospital,06:30:00,06:30:00,sairaala,1,,
1-back-hospital,06:34:00,06:34:00,myllymaki,2,,
1-back-hospital,06:37:00,06:37:00,jaahalli,3,,
1-back-hospital,06:40:00,06:40:00,yliopisto,4,,
1-back-hospital,06:44:00,06:44:00,mk2,5,,
1-back-hospital,06:47:00,06:47:00,kirkko,6,,
1-back-hospital,06:49:00,06:49:00,kauppatori,7,,
1-back-hospital,06:52:00,06:52:00,satama,8,,
1-back-airport,06:39:00,06:39:00,lentoasema,1,,
1-back-airport,06:47:00,06:47:00,teollisuustie,2,,
1-back-airport,06:52:00,06:52:00,jaahalli,3,,
1-back-airport,06:55:00,06:55:00,yliopisto,4,,
1-back-airport,06:59:00,06:59:00,mk2,5,,
1-back-airport,07:02:00,07:02:00,kirkko,6,,
1-back-airport,07:04:00,07:04:00,kauppatori,7,,
1-back-airport,07:07:00,07:07:00,satama,8,,
1-back-saturday,07:30:00,07:30:00,sairaala,1,,
1-back-saturday,07:34:00,07:34:00,myllymaki,2,,
1-back-saturday,07:37:00,07:37:00,jaahalli,3,,
1-back-saturday,07:40:00,07:40:00,yliopisto,4,,
1-back-saturday,07:44:00,07:44:00,mk2,5,,
1-back-saturday,07:47:00,07:47:00,kirkko,6,,
1-back-saturday,07:49:00,07:49:00,kauppatori,7,,
1-back-saturday,07:52:00,07:52:00,satama,8,,
1-back-sunday,09:50:00,09:50:00,sairaala,1,,
1-back-sunday,09:54:00,09:54:00,myllymaki,2,,
1-back-sunday,09:57:00,09:57:00,jaahalli,3,,
1-back-sunday,10:00:00,10:00:00,yliopisto,4,,
1-back-sunday,10:04:00,10:04:00,mk2,5,,
1-back-sunday,10:07:00,10:07:00,kirkko,6,,
1-back-sunday,10:09:00,10:09:00,kauppatori,7,,
1-back-sunday,10:12:00,10:12:00,satama,8,,
2-early,07:05:00,07:05:00,mk3,1,,
2-early,07:08:00,07:08:00,kirjasto,2,,
2-early,07:11:00,07:11:00,uimahalli,3,,
2-early,07:15:00,07:15:00,kapyla,4,,
2-early,07:19:00,07:19:00,uimahalli,5,,
2-early,07:23:00,07:23:00,kirkko,6,,
2-early,07:26:00,07:26:00,mk3,7,,
2-late,07:25:00,07:25:00,mk3,1,,
2-late,07:28:00,07:28:00,kirjasto,2,,
2-late,07:31:00,07:31:00,uimahalli,3,,
2-late,07:35:00,07:35:00,kapyla,4,,
2-late,07:39:00,07:39:00,uimahalli,5,,
2-late,07:43:00,07:43:00,kirkko,6,,
2-late,07:46:00,07:46:00,mk3,7,,
10-morning,07:20:00,07:20:00,ylikyla,1,,
10-morning,,,mantyla,2,2,
10-morning,07:40:00,07:40:00,kapyla,3,,
10-morning,07:50:00,07:50:00,koulukeskus,4,,
10-afternoon,15:10:00,15:10:00,koulukeskus,1,,
10-afternoon,15:20:00,15:20:00,kapyla,2,,
10-afternoon,,,mantyla,3,1,
10-afternoon,15:40:00,15:40:00,ylikyla,4,,
