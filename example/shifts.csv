name,start,end,skills,min,max
Kitchen,2027-03-06 08:00,12:00,cooking,1,2
Deliveries,2027-03-06 13:00,17:00,driving,1,1
Night shelter,2027-03-06 22:00,2027-03-07 06:00,first aid,1,1
Front desk,2027-03-07 09:00,13:00,,2,3
