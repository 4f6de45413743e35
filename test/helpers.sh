# What more than one script needs. It isn't a test, since it doesn't begin with #!.

# Prints the backlog in the timeline's first row at this time, from the report in `out`. It comes
# after the lanes, and the columns before it may have spaces in them.
backlog_at() {
  sed -nE "s/^ *$1 .* live( \+ [0-9]+)? +([0-9,]+) .*/\2/p" out | head -n 1 | tr -d ,
}
