field,soil
Creek,sand
House,clay
Home Block,
Ridge,loam
Ridge East,
Ridge West,
Long Acre,clay; loam
