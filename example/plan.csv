date,field,crop
2027-04-20,Home Block,canola
2027-05-10,Ridge East,lentils
2027-05-10,Ridge West,lentils
2027-05-15,Long Acre,oats
