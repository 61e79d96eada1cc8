id,title,medium,group,allowance,years,rest_days
W-101,Harbor at Dawn,Watercolor,Marsh harbors,75000,5,180
W-102,Harbor in Fog,Watercolor,Marsh harbors,75000,5,180
W-103,Boats Drawn Up,Watercolor and gouache,Marsh harbors,75000,5,180
T-210,Wedding Kimono,Safflower-dyed silk,Robes,60000,10,365
T-211,Summer Robe,Indigo-dyed ramie,Robes,150000,5,120
T-305,Star Quilt,Printed cotton,,150000,5,90
P-412,Irises in Rain,Woodblock print,Garden prints,45000,3,180
P-413,Plum by Moonlight,Woodblock print,Garden prints,45000,3,180
