#!/bin/sh
# Pays each employee, and then notes that they're done. A crash in between pays them twice.
set -e
touch done.txt
while IFS=, read -r id name hours; do
  if grep -qx "$id" done.txt; then continue; fi
  echo "$id,$name,$((hours * 25))" >> ledger.csv
  sync ledger.csv
  echo "$id" >> done.txt
  sync done.txt
  echo "paid employee $id"
done < hours.csv
