kind,name
soil,clay; loam; sand
crop,wheat; barley; oats; canola; lentils
product,Lingerol; Duramet; Quickfade
