name,skills,available,max_shifts,max_hours,preferences
Ann,cooking; first aid,always,2,,Kitchen=5; Night shelter=-1; Front desk=2
Bo,driving; first aid,2027-03-06..2027-03-07,,12,Deliveries=4; Night shelter=1; Front desk=3
Cy,cooking; driving,2027-03-06 08:00..18:00; 2027-03-07,2,,Kitchen=2; Deliveries=5; Front desk=1
Dee,,2027-03-07 08:00..14:00,1,,Front desk=4
