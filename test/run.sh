#!/bin/sh
# Tests the output and exit codes of the built program, $PROGRAM. It runs in an empty folder.
set -eu

# Runs a command, saves what it prints in the files out and err, and checks its exit code.
expect_exit() {
  expected_code=$1
  shift
  code=0
  "$@" > out 2> err || code=$?
  if [ "$code" != "$expected_code" ]; then
    echo "$*: expected exit code $expected_code, but got $code: $(cat err)"
    exit 1
  fi
}

expect_text() {
  grep -qF -- "$2" "$1" || { echo "expected '$2' in $1, but got: $(cat "$1")"; exit 1; }
}

echo 'scene room { object floor }' > room.scene
expect_exit 0 "$PROGRAM" build room.scene -o flat.json
expect_text flat.json '"path":"/room/floor"'

examples=$(dirname "$0")/../examples
expect_exit 0 "$PROGRAM" build "$examples/parts.scene" "$examples/stockroom.scene"
expect_text out '"from":"/stockroom/floor","to":"/stockroom/picking/north"'
expect_exit 0 "$PROGRAM" build "$examples"/*.scene --only /stockroom/picking
expect_text out '"path":"/stockroom/anchor"'
expect_text out '"path":"/stockroom/floor"'
expect_exit 0 "$PROGRAM" explain /stockroom/picking/south/right/lid.color "$examples"/*.scene
expect_text out '4. "red" from '
expect_exit 0 "$PROGRAM" explain /stockroom/spares/rack-2/left/lid "$examples"/*.scene
expect_text out '2. "yellow" from '
expect_text out '3. "orange" from '
expect_text out 'world position [0.9, 4, 1.02]'

echo 'scene room { use bin as b { lit.color = "red" } }' > typo.scene
expect_exit 1 "$PROGRAM" build "$examples/parts.scene" typo.scene
expect_text err "typo.scene:1: can't set \`color\`: there's no /room/b/lit"
test ! -s out

expect_exit 2 "$PROGRAM" build missing
expect_text err 'no such file or folder'

expect_exit 0 "$PROGRAM" --help
expect_text out usage
