# What the scripts in this folder share.

# Makes a layout from lines of "ID X Y WIDTH HEIGHT".
to_layout() {
  awk '
    BEGIN { print "{\"controls\": [" }
    NR > 1 { print "," }
    { printf "{\"id\": \"%s\", \"x\": %d, \"y\": %d, \"width\": %d, \"height\": %d}", $1, $2, $3, $4, $5 }
    END { print "]}" }'
}

# Usage: expect_exit CODE LAYOUT [OPTION]
# Each of these screens should take a few seconds at most.
expect_exit() {
  code=0
  timeout 30 "$PROGRAM" ${3-} "$2" > out 2> err || code=$?
  [ "$code" != 124 ] || { echo "$2: still running after 30 s"; exit 1; }
  [ "$code" = "$1" ] || { echo "$2: expected exit code $1, but got $code: $(cat err)"; exit 1; }
}

expect_line() {
  grep -qxE -- "$1" out || { echo "expected the line '$1' in: $(tail -20 out)"; exit 1; }
}

changed_links() {
  sed -n '/^Changed links/,/^$/p' out | awk 'NR > 2 && NF { print $1, $2, $3, $4 }'
}

still_stranded() {
  sed -n '/^Stranded by the new links/,/^$/p' out | awk 'NR > 1 && NF'
}
