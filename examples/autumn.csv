time,series,value
2026-10-24 00:00,humidity,88
2026-10-24 08:00,humidity,94
2026-10-24 16:00,humidity,86
2026-10-25 00:00,humidity,90
2026-10-25 07:00,humidity,96
2026-10-25 15:00,humidity,88
2026-10-25 23:00,humidity,84
2026-10-26 07:00,humidity,92
2026-10-27 00:00,humidity,89
