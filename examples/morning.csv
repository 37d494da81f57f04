time,series,value
2027-01-07 05:00,vent,20
2027-01-07 05:48,temperature,17.1
2027-01-07 05:57,temperature,17.4
2027-01-07 05:58,humidity,86
2027-01-07 06:02,humidity,88
2027-01-07 06:06,humidity,0
2027-01-07 06:09,temperature,18
2027-01-07 06:10,humidity,92
2027-01-07 06:12,vent,60
2027-01-07 06:21,temperature,17.4
2027-01-07 06:40,humidity,80
