#!/bin/sh
# Runs the program on several kinds of work, for the counts in src/main.counts. From the top:
#     stet build --profile -o tmp/renumber -- sh bench/train.sh
set -eu
top=$PWD
work=$(mktemp -d)
trap 'rm -rf "$work"' EXIT
cd "$work"

# An exit code of 1 only says that a reference is flagged.
run() { "$top/tmp/renumber" "$@" revised.txt > changes.tsv || [ $? = 1 ]; }

run "$top/example/rulebook.txt" "$top/example/moves.txt"
python3 "$top/bench/make_load.py" 60000
run book.txt moves.txt
python3 "$top/bench/make_load.py" 20000
echo 'own: code des taxes, CDT' > words.txt
sed 's/du présent code/du code des taxes/' book.txt > annex.txt
sed '/^$/d; s/pour la même période/du même code/; s/(art\./(CDT, art./' annex.txt > commentary.txt
run --wording words.txt --annex annex.txt --commentary commentary.txt --into revised book.txt moves.txt
python3 "$top/bench/make_load.py" 5000
run --plain book.txt moves.txt
sed 's/$/\r/' book.txt > crlf.txt
run crlf.txt moves.txt
