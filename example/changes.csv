date,from,to
2026-03-01,Ridge,Ridge East; Ridge West
2026-12-15,Creek; House,Home Block
