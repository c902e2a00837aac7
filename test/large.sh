#!/bin/sh
# Runs the built program, $PROGRAM, on showers that are far larger than a real one.
set -eu

# Prints a header, and then a row for each number up to a count, with that number for each %d.
rows() {
  echo "$1"
  awk -v count="$2" -v row="$3\n" 'BEGIN { for (i = 1; i <= count; i++) printf row, i, i }'
}

expect_lines() {
  found=$(grep -c -- "$2" out || true)
  [ "$found" = "$1" ] || { echo "expected $1 lines with '$2', but got $found"; exit 1; }
}

# With no clues, anyone could have sent anything.
rows gift,arrived 300 'gift %d,2027-01-02' > parcels.csv
rows from 300 'Guest %d' > promises.csv
"$PROGRAM" parcels.csv promises.csv --today 2027-01-07 > out
expect_lines 0 deduced
expect_lines 300 '; or Guest 300$'
expect_lines 1 '^  Guest 1: Which of these'

# One guest and one group made all of the promises.
{ rows from 150 Ann; rows '' 150 'Ann; Bob'; } > promises.csv
"$PROGRAM" parcels.csv promises.csv --today 2027-01-07 > out 2> err
expect_lines 1 '^  Ann: Which of these'

# The first parcel fits one promise, and each later one is settled by those before it.
rows gift,arrived 1000 'gift %d,%04d-01-02' > parcels.csv
rows from,mailed 1000 'Guest %d,%04d-01-01' > promises.csv
"$PROGRAM" parcels.csv promises.csv --today 2027-01-07 > out
expect_lines 1000 '^  Guest \([0-9]*\): gift \1 (row [0-9]*), deduced$'

# The parcels come in 500 ties, and each parcel's doubt has to be confirmed.
awk 'BEGIN { for (i = 0; i < 1000; i++) print "gift " i ",2027-01-02,kind " int(i / 2) }' > ties
{ echo gift,arrived,category; cat ties; } > parcels.csv
{ echo from,notes,category; sed 's/^gift/Guest/' ties; } > promises.csv
"$PROGRAM" parcels.csv promises.csv --today 2027-01-07 > out 2> err
expect_lines 1000 '^  gift [0-9]* (row [0-9]*): Guest [0-9]*; or Guest [0-9]*$'

# Each guest sent two gifts, and could name any two parcels.
rows gift,arrived 100 'gift %d,2027-01-02' > parcels.csv
{ rows from 50 'Guest %d'; rows '' 50 'Guest %d'; } > promises.csv
"$PROGRAM" parcels.csv promises.csv --today 2027-01-07 > out
expect_lines 1 'adds at least 2 gifts'

# Gran sent half of them, and has far too many answers to weigh.
{ rows from 50 'Guest %d'; rows '' 50 Gran; } > promises.csv
"$PROGRAM" parcels.csv promises.csv --today 2027-01-07 > out
expect_lines 1 '^  Gran: Which of these'

# Takes a limit in seconds, and then any options. The limits leave room for a slow machine.
run_within() {
  limit=$1
  shift
  start=$(date +%s)
  "$PROGRAM" parcels.csv promises.csv --today 2027-01-07 "$@" > out
  [ $(($(date +%s) - start)) -le "$limit" ] || { echo "a run took over $limit seconds"; exit 1; }
}

# Each guest sent two gifts, and one hasn't come.
rows gift,arrived 99 'gift %d,2027-01-02' > parcels.csv
{ rows from 50 'Guest %d'; rows '' 50 'Guest %d'; } > promises.csv
run_within 4
expect_lines 1 '^  Guest 1: Which of these'
expect_lines 1 'adds at least 1 gift '

# One of the two is a book.
{ rows gift,arrived,category 50 'gift %d,2027-01-02,book'; rows '' 49 'toy %d,2027-01-02,toy'; } \
  > parcels.csv
{ rows from,category 50 'Guest %d,book'; rows '' 50 'Guest %d'; } > promises.csv
run_within 4
expect_lines 1 '^  Guest 1: Which of these'
expect_lines 1 'adds at least 1 gift '

# Three shops each have their own 50 guests, and one gift that hasn't come.
echo gift,arrived,shop > parcels.csv
echo from,shop > promises.csv
for shop in Etsy Amazon Target; do
  rows '' 99 "gift %d,2027-01-02,$shop" >> parcels.csv
  { rows '' 50 "$shop guest %d,$shop"; rows '' 50 "$shop guest %d,$shop"; } >> promises.csv
done
run_within 20
expect_lines 1 '^  Etsy guest 1: Which of these'
expect_lines 1 'adds at least 1 gift '

# Writes a shower from its number of promises, of gifts from each guest and of missing gifts, a kind
# of clue, and anyone who shared in every gift. The clues are scattered by remainders.
write_shower() {
  echo "$1 promises, $2 each, $3 missing, clue: $4, shared with: ${5:-nobody}"
  awk -v count="$1" -v each="$2" -v missing="$3" -v clue="$4" -v partner="${5:-}" 'BEGIN {
    guests = count / each
    split("book toy clothes gear bath feeding nursery", kinds)
    print "from,category,mailed" > "promises.csv"
    print "gift,arrived,category,not from" > "parcels.csv"
    for (i = 0; i < count; i++) {
      category = clue == "category" && i % 3 == 0 ? kinds[1 + i % 7] : ""
      mailed = clue == "date" ? "2026-12-" 10 + i % 11 : ""
      print "Guest " i % guests ";" partner "," category "," mailed > "promises.csv"
      if (i < missing) continue

      category = clue == "category" ? kinds[1 + i % 7] : ""
      arrived = clue == "date" ? "2026-12-" 10 + i % 11 + i % 10 : "2027-01-02"
      noes = clue == "noes" ? "Guest " (i + 1) % guests ";Guest " (i * i + 2) % guests : ""
      print "gift " i "," arrived "," category "," noes > "parcels.csv"
    }
  }'
}

# Guests who tie don't slow the question down, however many gifts they sent.
for missing in 0 1 2; do
  for clue in none category date noes; do
    for each in 1 2 3 4; do
      write_shower 96 $each $missing $clue
      run_within 4
      expect_lines 1 ': Which of these'
    done
  done
done

# Nor does a guest who could name any parcel with any of 300 groups.
for clue in none category date; do
  write_shower 300 1 1 $clue Gran
  run_within 20
  expect_lines 1 ': Which of these'
done

# Each of these takes about two seconds.
run_by_guest() { run_within 30 --by-guest "$@"; }

# With no clues, a round has every guest but the last in sorted order.
rows gift,arrived 1000 'gift %d,2027-01-02' > parcels.csv
rows from 1000 'Guest %d' > promises.csv
run_by_guest
expect_lines 999 ': Which of these'
expect_lines 0 '^  Guest 999: Which of these'

# Each card has a name of its own, so no two of the million choices are the same.
rows gift,arrived,from,thanked 1000 'gift %d,2027-01-02,Ann; Kid %d,Ann; Guest 1' > parcels.csv
rows from 1000 'Ann; Guest %d' > promises.csv
run_by_guest
expect_lines 999 ': Which of these'
expect_lines 1 '^  Guest 1$'
expect_lines 0 '^  Ann$'

# A thousand guests shared in one gift.
rows gift,arrived,thanked 1 'crib,2027-01-02,Guest 1' > parcels.csv
rows from,group 1000 'Guest %d,crib' > promises.csv
run_by_guest
expect_lines 999 '^    crib (row 2), with Guest 1, .*, deduced$'

# Each guest mailed a day late, and a year after the one before.
rows gift,arrived,postmark 1000 'gift %d,2027-01-02,%04d-01-02' > parcels.csv
rows from,mailed 1000 'Guest %d,%04d-01-01' > promises.csv
"$PROGRAM" parcels.csv promises.csv --today 2027-01-07 --slack 1 > out
expect_lines 1000 '^  Guest \([0-9]*\): gift \1 (row [0-9]*), deduced$'

# With the most slack that's allowed, those postmarks are no clue at all.
run_by_guest --slack 72057594037927936
expect_lines 0 deduced
expect_lines 999 ': Which of these'
