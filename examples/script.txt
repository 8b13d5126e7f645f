# Changes to archive.txt.
at 100 unlink tromso census
at 300 read return receipt
at 400 unlink bergen map
at 450 delay tromso bergen 30
