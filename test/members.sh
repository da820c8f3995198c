# Helpers for the scripts that check who's in a report. They're sourced, and not run.

# Lists the members in the text report $1, in order. Each has a line that starts like "ann has", as
# does the note about --json.
members() { awk '$2 == "has" && $1 != "--json" { print $1 }' "$1" | sort; }

# Lists the reviewers in reviews.csv whose names match the pattern $1, in order.
reviewers() { cut -d, -f1 reviews.csv | grep -E "$1" | sort -u; }
