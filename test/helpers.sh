# What the scripts in this folder share.

# Makes a list of pins in JSON from lines of "pin FROM ARROW TO", and passes over other lines.
to_pins() {
  awk '
    BEGIN { printf "[" }
    $1 == "pin" { printf "%s{\"from\":\"%s\",\"arrow\":\"%s\",\"to\":\"%s\"}", count++ ? "," : "", $2, $3, $4 }
    END { printf "]" }'
}

# Makes a layout from lines of "ID X Y WIDTH HEIGHT" and of "pin FROM ARROW TO".
to_layout() {
  cat > lines
  awk '
    BEGIN { print "{\"controls\": [" }
    $1 == "pin" { next }
    count++ { print "," }
    { printf "{\"id\": \"%s\", \"x\": %d, \"y\": %d, \"width\": %d, \"height\": %d}", $1, $2, $3, $4, $5 }
    END { print "]," }' lines
  echo "\"pins\": $(to_pins < lines)}"
}

# Usage: expect_exit CODE LAYOUT [OPTION]
# Each of these screens should take a few seconds at most.
expect_exit() {
  code=0
  timeout 30 "$PROGRAM" ${3-} "$2" > out 2> err || code=$?
  [ "$code" != 124 ] || { echo "$2: still running after 30 s"; exit 1; }
  [ "$code" = "$1" ] || { echo "$2: expected exit code $1, but got $code: $(cat err)"; exit 1; }
}

expect_line() {
  grep -qxE -- "$1" out || { echo "expected the line '$1' in: $(tail -20 out)"; exit 1; }
}

changed_links() {
  sed -n '/^Changed links/,/^$/p' out | awk 'NR > 2 && NF { print $1, $2, $3, $4 }'
}

still_stranded() {
  sed -n '/^Stranded by the new links/,/^$/p' out | awk 'NR > 1 && NF'
}
