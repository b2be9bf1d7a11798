#!/bin/sh
# However $PROGRAM is given a pattern, and whatever --out calls its file, the pattern survives.
# This needs real links, pipes and redirections. It runs in an empty folder.
set -u

original=$(dirname "$0")/../examples/octagons.tiles
status=0

start_over() {
  rm -f pattern link twin
  cp "$original" pattern
  ln -s pattern link
  ln pattern twin
}

for command in \
  '"$PROGRAM" pattern' \
  '"$PROGRAM" link' \
  '"$PROGRAM" - < pattern' \
  '"$PROGRAM" - <> pattern' \
  '"$PROGRAM" /dev/stdin < pattern' \
  'cat pattern | "$PROGRAM" -' \
  'cat pattern | "$PROGRAM" /dev/stdin'
do
  for out in pattern "$PWD/pattern" link twin; do
    start_over
    eval "$command"' -o "$out"' 2> err
    if [ $? != 2 ] || ! cmp -s "$original" "$out" || ! grep -q 'would overwrite' err; then
      echo "$command -o ${out##*/}: expected a refusal, and the pattern as it was"
      status=1
    fi
  done

  # Any other file is replaced, even one of the pattern's size, and a stream is written to.
  start_over
  tr a b < pattern > drawing
  eval "$command -o drawing" && eval "$command -o /dev/stdout" | cmp -s - drawing || {
    echo "$command: expected a drawing"
    status=1
  }
done

# So does a room.
echo 'walls 0,0 500,0 0,500' > plan
for command in \
  '"$PROGRAM" pattern --room room' \
  '"$PROGRAM" pattern --room - --count < room' \
  'cat room | "$PROGRAM" pattern --room /dev/stdin'
do
  for out in room room-link; do
    cp plan room
    ln -sf room room-link
    eval "$command"' -o "$out"' 2> err
    if [ $? != 2 ] || ! cmp -s plan "$out" || ! grep -q 'would overwrite the room' err; then
      echo "$command -o $out: expected a refusal, and the room as it was"
      status=1
    fi
  done
done

exit $status
