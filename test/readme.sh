#!/bin/sh
# Runs README.md's example against the built server, and compares what it prints.
set -eu
readme="$(dirname "$0")/../README.md"

if ! command -v python3 > /dev/null; then
  echo "the example needs python3" > "$SKIP_FILE"
  exit 0
fi

block() { sed -n '/^```'"$1"'$/,/^```$/p' "$readme" | grep -v '^```'; }
block python | sed "s/, 9000)/, $PORT)/" > example.py
block text > expected

mkfifo started
"$PROGRAM" --listen "127.0.0.1:$PORT" > started &
server=$!
trap 'kill "$server"; wait "$server"' EXIT
exec 3< started
read -r _ <&3

python3 example.py > printed
diff expected printed
