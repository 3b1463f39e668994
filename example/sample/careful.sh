#!/bin/sh
# Builds the whole ledger under another name, and puts it in place in one step.
set -e
while IFS=, read -r id name hours; do
  echo "$id,$name,$((hours * 25))"
done < hours.csv > ledger.new
sync ledger.new
mv ledger.new ledger.csv
sync .
echo "ledger posted"
