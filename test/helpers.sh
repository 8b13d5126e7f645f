# What the scripts in this folder share. They source it, and it isn't run by itself.

# Plays the file `scenario` into the file `out`, in at most $1 seconds of CPU time, and expects $2
# records to be left. Any other arguments are options for $PROGRAM.
play() {
  seconds=$1
  live=$2
  shift 2
  (ulimit -t "$seconds" && "$PROGRAM" scenario "$@" > out)
  if [ "$live" = 1 ]; then noun=record; else noun=records; fi
  tail -n 1 out | tr -d , | grep -qx "live       $live $noun"
}
