#!/bin/sh
# Runs the built program, $PROGRAM, with real programs as its editor.
set -eu
unset VISUAL
export CABLEMARK_OFFICE=office.json
cat > office.json <<'END'
{"caveats": [{"name": "NOFORN", "short": "NF"}], "terms": [{"term": "Blue Heron", "level": "S"}]}
END
mkdir 'my cables'
cable='my cables/one.txt'

# This officer mends the marking only once there's an error line, and leaves that line in.
cat > officer.sh <<'END'
set -e
if grep -q '^#>> ERROR: "Blue Heron"' "$1"; then
  sed 's/^(C/(S/' "$1" > edited
  cat edited > "$1"
else
  printf '(U) Hello.\n\n(C//NF) Blue\nHeron is here.\n' > "$1"
fi
END
printed=$(EDITOR='sh officer.sh' "$PROGRAM" "$cable")
test "$printed" = "Saved $cable as SECRET//NOFORN"
printf 'SECRET//NOFORN\n\n(U) Hello.\n\n(S//NF) Blue\nHeron is here.\n\nSECRET//NOFORN\n' > expected
cmp expected "$cable"
test "$(ls -A 'my cables')" = one.txt
test "$(ls -l "$cable" | cut -c1-10)" = -rw-------

# An editor that always saves the same wrong draft doesn't loop, and the draft is kept.
printf 'No marking.\n' > wrong
code=0
EDITOR='cp wrong' "$PROGRAM" "$cable" 2> errors || code=$?
test $code = 1
cmp expected "$cable"
cmp wrong "$cable.draft-1"
test "$(ls -l "$cable.draft-1" | cut -c1-10)" = -rw-------

# Text that isn't UTF-8 isn't saved with its letters lost.
printf '(U) Blue H\351ron\n' > latin
code=0
EDITOR='cp latin' "$PROGRAM" "$cable" 2> errors || code=$?
test $code = 1
cmp expected "$cable"
