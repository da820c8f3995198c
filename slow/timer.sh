# A helper for the scripts that time the program. It's sourced, and not run.

# Runs $PROGRAM with these arguments, saves its output in the file report, and prints the processor
# time that it took, in milliseconds.
cpu_ms() {
  ("$PROGRAM" "$@" > report; times) > spent
  awk -F '[ms ]' 'NR == 2 { printf "%.0f\n", 1000 * (60 * ($1 + $4) + $2 + $5) }' spent
}
