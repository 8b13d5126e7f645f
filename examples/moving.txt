# A live record moves while it's being read. Run this with --horizon 0 --trace, which makes a
# suspect of every record that its own site's users don't reach.
sites tromso bergen oslo

record photo tromso 5000
record album oslo 200
link photo album
link album photo
link bergen photo

at 40 read bergen photo
at 47 read bergen photo
at 80 read bergen photo
