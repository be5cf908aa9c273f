#!/bin/sh
# Tests the output and exit codes of the built program, $PROGRAM. It runs in an empty folder.
set -eu
. "$(dirname "$0")/expect.sh"

cat > job.json <<'END'
{"drawers": [{"name": "Top", "width": 130, "length": 50, "layers": [10]}],
 "items": [{"name": "Knife", "outline": "M0 0H100V10H0", "thickness": 5, "quantity": 3}]}
END
expect_exit 1 "$PROGRAM" job.json sheets/new
expect_text out '2 × Knife: no room left'
expect_text sheets/new/drawer-1-layer-1.svg '<polygon'

# A link with a drawing's name is replaced, and not what it leads to.
ln -sf ../../job.json sheets/new/drawer-1-check.svg
ln -s nowhere sheets/new/drawer-2-check.svg
ln -s drawer-3-check.svg sheets/new/drawer-3-check.svg
expect_exit 1 "$PROGRAM" job.json sheets/new
expect_text job.json outline
test "$(ls sheets/new | wc -l)" = 3

# A job isn't removed as an old drawing, even if it's named through a link.
cp job.json sheets/new/drawer-9-check.svg
ln -s sheets/new/drawer-9-check.svg linked.json
expect_exit 3 "$PROGRAM" linked.json sheets/new
cmp job.json linked.json

# The folder that's kept is never saved in, under any name, and only its record is needed.
expect_exit 1 "$PROGRAM" job.json old
rm old/*.svg
ln -s old alias
for name in old old/ ./old old/. sheets/../old alias "$PWD/old"; do
  expect_exit 2 "$PROGRAM" job.json "$name" --keep old
  expect_text err 'the folder to keep'
  expect_exit 2 "$PROGRAM" job.json old --keep "$name"
  expect_text err 'the folder to keep'
done
expect_exit 1 "$PROGRAM" --keep alias job.json changed
expect_exit 3 "$PROGRAM" job.json job.json/inside --keep old
expect_exit 3 "$PROGRAM" job.json nowhere/../old --keep old
ln -s loop loop
expect_exit 3 "$PROGRAM" job.json loop --keep old
test "$(ls old)" = cut-record.json
for name in nowhere job.json sheets; do
  expect_exit 2 "$PROGRAM" job.json unsaved --keep "$name"
  expect_text err 'the record'
  test ! -e unsaved
done

# Either folder may be inside the other.
expect_exit 1 "$PROGRAM" job.json old/next --keep old
expect_exit 1 "$PROGRAM" job.json old --keep old/next

expect_exit 2 "$PROGRAM" missing sheets
expect_text err 'no such file or folder'

expect_exit 0 "$PROGRAM" --help
expect_text out usage
