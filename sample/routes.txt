route_id,route_short_name,route_long_name,route_type
10,10,Ylikylä – Koulukeskus,3
1,1,Satama – Sairaala / Lentoasema,3
2,2,Keskustan rengas,3
