id,object,venue,opens,closes,lux,hours,travel_days
R-01,W-101,Northgate Art Gallery,2027-09-14,2028-01-09,60,Tue-Thu 7; Fri 10; Sat-Sun 7,5
R-02,T-211,Museum of Dress,2027-06-01,2027-09-26,50,Tue-Sun 7,3
R-03,T-305,County Historical Society,2027-10-02,2027-12-19,50,Thu-Sun 5,2
R-04,T-210,Silk Routes tour,2028-03-04,2028-08-27,75,9,10
R-05,P-412,Botanic Garden Library,2027-04-05,2027-06-25,50,Mon-Fri 8,1
R-06,P-412,Lakeside University,2028-02-01,2028-04-14,50,Mon-Sat 7,2
