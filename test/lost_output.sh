#!/bin/sh
# Output that can't be written is reported.
if [ ! -w /dev/full ]; then
  echo "there's no /dev/full" > "$SKIP_FILE"
  exit 0
fi

echo 'devices ann' | "$PROGRAM" > /dev/full
test $? -eq 4
