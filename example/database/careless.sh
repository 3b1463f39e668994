#!/bin/sh
# Pays each employee in one transaction, and notes that they're done in a file. A crash in between
# pays them twice.
set -e
sqlite3 pay.db "create table if not exists payments (employee, cents, paid_at)"
touch done.txt
while IFS=, read -r id name hours; do
  if grep -qx "$id" done.txt; then continue; fi
  sqlite3 pay.db "insert into payments values ('$name', $hours * 2500, julianday())"
  echo "$id" >> done.txt
done < hours.csv
