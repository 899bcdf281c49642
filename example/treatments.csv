date,field,product
2026-02-10,Ridge,Quickfade
2026-06-11,Creek,Lingerol
2026-06-11,House,Lingerol
2026-07-20,Ridge East,Duramet
2026-07-21,Long Acre,Duramet
