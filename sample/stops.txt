stop_id,stop_code,stop_name,stop_lat,stop_lon,location_type,parent_station,platform_code
mk,,Matkakeskus,62.500,26.000,1,,
mk1,K101,Matkakeskus,62.500,26.000,0,mk,1
mk2,K102,Matkakeskus,62.500,26.000,0,mk,2
mk3,K103,Matkakeskus,62.500,26.000,0,mk,3
satama,K201,Satama,62.470,25.970,0,,
kauppatori,K202,Kauppatori,62.474,25.975,0,,
kirkko,K203,Kirkko,62.478,25.980,0,,
yliopisto,K204,Yliopisto,62.482,25.985,0,,
jaahalli,K205,Jäähalli,62.486,25.990,0,,
myllymaki,K206,Myllymäki,62.490,25.995,0,,
sairaala,K207,Sairaala,62.494,26.000,0,,
teollisuustie,K208,Teollisuustie,62.498,26.005,0,,
lentoasema,K209,Lentoasema,62.502,26.010,0,,
kirjasto,K210,Kirjasto,62.506,26.015,0,,
uimahalli,K211,Uimahalli,62.510,26.020,0,,
kapyla,K212,Käpylä,62.514,26.025,0,,
koulukeskus,K213,Koulukeskus,62.518,26.030,0,,
mantyla,K214,Mäntylä,62.522,26.035,0,,
ylikyla,K215,Ylikylä,62.526,26.040,0,,
