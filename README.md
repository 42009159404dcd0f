# reorder

Pure functions that move scattered selections within or between lists, working around locked items.
