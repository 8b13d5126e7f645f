# A small backup archive. Sites are listed from the lowest rank to the highest.
sites tromso bergen oslo

delay tromso bergen 12
delay tromso oslo 20
delay bergen oslo 4

# Last year's census is a loop through all three sites, with a large scan hanging off it.
record census tromso 4000
record index bergen 1000
record manifest oslo 2000
record scan tromso 900000
link census index
link index manifest
link manifest census
link index scan

# A deed and its map refer to each other, and oslo has no part in them.
record deed tromso 500
record map bergen 70000
link deed map
link map deed

# A tax return and its receipt are a loop too, but they stay in use.
record return bergen 3000
record receipt oslo 300
link return receipt
link receipt return

# What each site's users hold.
link tromso census
link bergen map
link bergen return
