object,venue,opens,closes,lux,hours,travel_days
W-101,Gallery 4,2017-02-07,2017-05-28,80,Tue-Sun 7,0
W-101,Gallery 4,2020-09-01,2020-11-01,50,Tue-Sun 7,0
W-101,Port Ellery Maritime Museum,2023-04-04,2023-07-02,50,Tue-Sun 7,4
W-101,Gallery 4,2025-10-07,2025-11-30,50,Tue-Sun 7,0
W-101,Marsh centenary,2029-05-01,2029-07-01,50,Tue-Sun 7,0
W-102,Gallery 4,2022-03-01,2022-05-29,50,Tue-Sun 7,0
W-103,Gallery 4,2024-01-09,2024-06-30,50,Tue-Sun 7,0
W-103,Marsh centenary,2029-05-01,2029-07-01,50,Tue-Sun 7,0
T-210,Textile Hall,2019-10-01,2020-01-26,50,Tue-Sun 7,0
T-211,Textile Hall,2024-06-04,2024-09-29,50,Tue-Sun 7,0
T-305,Textile Hall,2022-11-01,2023-04-30,50,Tue-Sun 7,0
T-305,Prairie Folk Art Center,2027-05-01,2027-08-29,50,Wed-Sun 6,5
P-412,Print Room,2021-04-06,2021-06-27,50,Tue-Sun 7,0
P-412,Print Room,2026-04-07,2026-05-31,50,Tue-Sun 7,0
P-413,Print Room,2025-01-07,2025-03-30,50,Tue-Sun 7,0
