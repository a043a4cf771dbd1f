route_id,service_id,trip_id,trip_headsign,direction_id
1,weekday,1-hospital,Sairaala,0
1,weekday,1-airport,Lentoasema,0
1,weekday,1-express-1,Lentoasema (pika),0
1,weekday,1-express-2,Lentoasema (pika),0
1,saturday,1-express-sat,Lentoasema (pika),0
1,saturday,1-saturday,Sairaala,0
1,sunday,1-sunday,Sairaala,0
1,night,1-night,Sairaala,0
1,weekday,1-back-hospital,Satama,1
1,weekday,1-back-airport,Satama,1
1,saturday,1-back-saturday,Satama,1
1,sunday,1-back-sunday,Satama,1
2,weekday,2-early,Rengas,0
2,weekday,2-late,Rengas,0
10,school,10-morning,,
10,school,10-afternoon,,
