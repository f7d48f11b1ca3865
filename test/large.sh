#!/bin/sh
# Checks a cable of 100,000 paragraphs against 20,000 terms, with an error in every paragraph.
set -eu
unset VISUAL
awk 'BEGIN {
  printf "{\"caveats\": [{\"name\": \"NOFORN\"}], \"terms\": ["
  for (n = 0; n < 20000; n++) printf "%s{\"term\": \"project %d\", \"level\": \"S\"}", n ? "," : "", n
  print "]}"
}' > office.json
awk 'BEGIN {
  for (n = 0; n < 100000; n++) printf "(C//NOFORN) The minister (see above) spoke of Project\n%d.\n\n", n % 20000
}' > cable.txt
{ printf 'SECRET//NOFORN\n\n'; sed 's/^(C/(S/' cable.txt; echo SECRET//NOFORN; } > expected

cat > officer.sh <<'END'
set -e
if grep -c '^#>> ERROR' "$1" > error_count; then
  sed 's/^(C/(S/' "$1" > edited
  cat edited > "$1"
fi
END
EDITOR='sh officer.sh' "$PROGRAM" --office office.json cable.txt > printed
test "$(cat error_count)" = 100000
cmp expected cable.txt
