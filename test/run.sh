#!/bin/sh
# An archivist's session with the built program, $PROGRAM. It runs in an empty folder.
set -eu

# Runs a command, saves what it prints in the files out and err, and checks its exit code.
expect_exit() {
  expected_code=$1
  shift
  code=0
  "$@" > out 2> err || code=$?
  if [ "$code" != "$expected_code" ]; then
    echo "$*: expected exit code $expected_code, but got $code: $(cat err)"
    exit 1
  fi
}

expect_exit 1 "$PROGRAM" store list
expect_exit 0 "$PROGRAM" store init
expect_exit 0 "$PROGRAM" store list
test ! -s out
expect_exit 2 "$PROGRAM" store polish

expect_output() {
  expected_text=$1
  shift
  expect_exit 0 "$@"
  [ "$(cat out)" = "$expected_text" ] || { echo "$*: printed '$(cat out)'"; exit 1; }
}

# Two 1.44 MB disks, which differ in their last 80 sectors.
head -c 1474560 /dev/urandom > dos.img
{ head -c 1433600 dos.img; head -c 40960 /dev/urandom; } > game.img
expect_output 'imported dos: 2,880 sectors, 2,880 new' "$PROGRAM" store import dos dos.img
cat game.img | expect_output 'imported game: 2,880 sectors, 80 new' "$PROGRAM" store import game -
test "$(cat store/catalog store/disks/* store/packs/* | wc -c)" -lt 1600000

expect_output 'deleted dos' "$PROGRAM" store delete dos
expect_output 'reclaimed 80 sectors' "$PROGRAM" store reclaim
expect_output "$(sha256sum < game.img | cut -c 1-64) 1474560 game" "$PROGRAM" store list
expect_exit 0 "$PROGRAM" store export game --out copy.img
cmp game.img copy.img
"$PROGRAM" store export game | cmp - game.img
expect_exit 1 "$PROGRAM" store export game --out store/catalog
ln -s store/packs/9 into-store
expect_exit 1 "$PROGRAM" store export game --out into-store
ln -s /dev/stdout to-stdout
"$PROGRAM" store export game --out to-stdout | cmp - game.img
expect_exit 1 "$PROGRAM" store export dos

# A pipe gets the dump, however it's named. A shell passes --out >(command) as a path in /dev/fd.
ln -s /dev/fd/3 to-descriptor
for pipe in /dev/fd/3 to-descriptor /dev/stdout /dev/stderr; do
  "$PROGRAM" store export game --out "$pipe" 2>&1 3>&1 | cmp - game.img
done
mkfifo named-pipe
timeout 60 cmp named-pipe game.img &
expect_exit 0 "$PROGRAM" store export game --out named-pipe
wait $!

# A descriptor is no way into the store.
expect_exit 1 "$PROGRAM" store export game --out /dev/fd/3 3>> store/turn.lock
test ! -s store/turn.lock

# A catalog that's one import behind gets nothing erased.
cp store/catalog backup
printf AAAABBBB | expect_exit 0 "$PROGRAM" store import tools -
cp store/catalog newer
cp backup store/catalog
expect_exit 3 "$PROGRAM" store reclaim
grep -q older err
expect_exit 3 "$PROGRAM" store import dos dos.img
cp newer store/catalog
expect_output AAAABBBB "$PROGRAM" store export tools
expect_output 'reclaimed 0 sectors' "$PROGRAM" store reclaim

# Nor does a whole backup from just after an import failed, here for a limit on a file's size.
"$PROGRAM" limited init
for number in $(seq 30); do printf AAAA | "$PROGRAM" limited import "disk$number" - > out; done
(ulimit -f 1; printf BBBB | expect_exit 1 "$PROGRAM" limited import b -)
cp -r limited limited-backup
printf BBBB | expect_exit 0 "$PROGRAM" limited import b -
cp limited/catalog newer
cp -r limited-backup/. limited
expect_exit 3 "$PROGRAM" limited reclaim
cp newer limited/catalog
expect_output BBBB "$PROGRAM" limited export b

# A name that isn't UTF-8 is listed as it was given, so a script can use it.
latin=$(printf 'caf\351')
"$PROGRAM" names init
printf AAAA | expect_output "imported $latin: 1 sector, 1 new" "$PROGRAM" names import "$latin" -
listed=$("$PROGRAM" names list | cut -d ' ' -f 3-)
test "$listed" = "$latin"
expect_output AAAA "$PROGRAM" names export "$listed"
expect_output "deleted $latin" "$PROGRAM" names delete "$listed"

# The largest floppies, LS-240 SuperDisks, hold 240 MB.
head -c 240000000 /dev/urandom > large.img
hash=$(sha256sum < large.img | cut -c 1-64)
head -c 239999999 large.img | expect_exit 1 "$PROGRAM" store import large - --size 240000000
grep -q 'size.*240000000.*239999999' err
expect_output 'imported large: 468,750 sectors, 468,750 new' \
  "$PROGRAM" store import large large.img --size 240000000 --sha256 "$hash"
"$PROGRAM" store export large | cmp - large.img

# Its last sector is lost, found missing, and mended from a pipe.
truncate -s -1 store/packs/3
expect_exit 3 "$PROGRAM" store verify
grep -qx 'damaged large: bytes 239999488-239999999' out
expect_exit 3 "$PROGRAM" store export large --salvage
{ head -c 239999488 large.img; head -c 512 /dev/zero; } | cmp - out
cat large.img | expect_exit 0 "$PROGRAM" store repair --dump /dev/fd/3 3<&0
grep -qx 'mended large' out
"$PROGRAM" store export large | cmp - large.img

# Its references are lost too, which doesn't keep a later trial's space from being freed.
mv store/disks/3 references
expect_output 'imported my trial: 2,880 sectors, 80 new' "$PROGRAM" store import 'my trial' dos.img
echo rot > store/disks/4
expect_exit 3 "$PROGRAM" store reclaim
printf 'sectors: damaged references: %s\n' large 'my trial' | cmp - err
expect_output 'deleted my trial' "$PROGRAM" store delete 'my trial'
expect_exit 3 "$PROGRAM" store reclaim
grep -qx 'reclaimed 80 sectors' out
mv references store/disks/3
"$PROGRAM" store export large | cmp - large.img

expect_output 'deleted large' "$PROGRAM" store delete large
expect_output 'reclaimed 468,750 sectors' "$PROGRAM" store reclaim
rm large.img
