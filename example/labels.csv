product,crop,soil,months,rain_mm
Lingerol,wheat; barley,any,0,0
Lingerol,canola; lentils,any,9,150
Lingerol,canola; lentils,sand,12,250
Lingerol,other,any,18,0
Duramet,wheat,any,0,0
Duramet,lentils,any,9,200
Quickfade,other,any,0,0
