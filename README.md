# herd

A simulator that reclaims dead loops spanning several sites, by moving their records together until
an ordinary local collection can see the whole loop.
