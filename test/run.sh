#!/bin/sh
# Runs the built program, $PROGRAM, on real files.
set -eu

# Runs a command, saves what it prints in the files table and err, and checks its exit code.
expect_exit() {
  expected_code=$1
  shift
  code=0
  "$@" > table 2> err || code=$?
  if [ "$code" != "$expected_code" ]; then
    echo "$*: expected exit code $expected_code, but got $code: $(cat err)"
    exit 1
  fi
}

expect_text() {
  grep -qF -- "$2" "$1" || { echo "expected '$2' in $1, but got: $(cat "$1")"; exit 1; }
}

cp "$(dirname "$0")"/../example/*.txt .
expect_exit 1 "$PROGRAM" rulebook.txt moves.txt revised.txt
expect_text revised.txt 'articles 8 ter, 12, 14 et [14 supprimé] sont'
expect_text revised.txt "l'article 12 du code civil"
expect_text table 'it names a removed article'

# The next revision moves the new article 14, and not the struck one.
echo 'renumber 14 to 20' > next.txt
expect_exit 1 "$PROGRAM" revised.txt next.txt again.txt
expect_text again.txt 'articles 8 ter, 12, 20 et [14 supprimé] sont'

ln -s rulebook.txt link.txt
expect_exit 2 "$PROGRAM" rulebook.txt moves.txt link.txt
expect_text err "OUT can't be one of the inputs"

# An output keeps its permissions, a link to it stays a link, and a device stays a device.
chmod 640 again.txt
expect_exit 1 "$PROGRAM" rulebook.txt moves.txt again.txt
ls -l again.txt > listing
expect_text listing '-rw-r-----'
ln -s linked.txt out-link.txt
expect_exit 1 "$PROGRAM" rulebook.txt moves.txt out-link.txt
test -L out-link.txt
cmp linked.txt revised.txt
expect_exit 1 "$PROGRAM" rulebook.txt moves.txt /dev/null
test -c /dev/null

mkfifo pipe
cat rulebook.txt > pipe &
expect_exit 1 "$PROGRAM" pipe moves.txt piped.txt
cmp piped.txt revised.txt

# A text may come from a pipe, and OUT may be in the folder that's still to be made.
echo 'own: CDT' > words.txt
echo 'CDT, art. 13' | tee annex.txt > notice.txt
with_texts() { "$PROGRAM" rulebook.txt moves.txt "$@" --wording words.txt --annex annex.txt; }
cat notice.txt > pipe &
expect_exit 1 with_texts new/out.txt --annex notice.txt --commentary pipe --into new
cmp new/out.txt revised.txt
for name in annex.txt notice.txt pipe; do expect_text "new/$name" 'CDT, art. 8 ter'; done

# No link makes an output of an input, or one file of two outputs.
mkdir soft hard
ln -s ../annex.txt soft/annex.txt
ln rulebook.txt hard/annex.txt
ln -s . here
ln -s missing/annex.txt dangling.txt
for folder in soft hard here; do expect_exit 2 with_texts refused.txt --into $folder; done
expect_exit 2 with_texts dangling.txt --into missing
expect_exit 2 with_texts missing/../annex.txt --into missing
test ! -e refused.txt
test ! -e missing
cmp annex.txt notice.txt

ln -s elsewhere.txt harmless.txt
expect_exit 1 with_texts harmless.txt --into new
cmp elsewhere.txt revised.txt

expect_exit 3 with_texts refused.txt --into notice.txt

expect_exit 0 "$PROGRAM" --help
expect_text table usage
expect_text table --ranges
