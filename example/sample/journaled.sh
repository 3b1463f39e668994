#!/bin/sh
# Moves the hours to a journal, and posts the ledger from that. Any one crash is harmless. But its
# recovery empties the journal before it posts, so a second crash there loses everyone's pay.
set -e

post() {
  while IFS=, read -r id name hours; do
    echo "$id,$name,$((hours * 25))"
  done > ledger.new
  sync ledger.new
  mv ledger.new ledger.csv
}

if [ -e journal.csv ]; then
  echo "recovering"
  pending=$(cat journal.csv)
  rm journal.csv
  sync .
  echo "$pending" | post
elif [ -e hours.csv ]; then
  mv hours.csv journal.csv
  sync .
  post < journal.csv
  rm journal.csv
fi
sync .
