sites bergen oslo

record photo bergen 5000
record album oslo 200
link photo album
link album photo
link bergen photo

at 100 unlink bergen photo
