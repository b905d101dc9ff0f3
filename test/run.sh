#!/bin/sh
# Tests the built program, $PROGRAM, on real files. It runs in an empty folder.
set -eu

# A script is read, and neither run nor changed.
cat > show.py <<'END'
open("was_run", "w")
raise SystemExit("the script was run")
END
echo 'bus.on("button", lambda: bus.emit("mic"))' > button.py
cp show.py before
"$PROGRAM" button . > out
grep -qF 'mic  [unheard]' out
test ! -e was_run
cmp before show.py

code=0
"$PROGRAM" button missing.py 2> err || code=$?
test "$code" = 2
grep -qF 'no such file or folder' err

# A script can be imported by any of its names, though it's only read once.
mkdir linked
echo 'def cut(): bus.emit("mic")' > linked/a_helpers_v2.py
ln -s a_helpers_v2.py linked/helpers.py
echo 'from helpers import cut; bus.on("button", lambda: cut())' > linked/deck.py
"$PROGRAM" button linked > out
grep -qF 'mic  [unheard]' out
