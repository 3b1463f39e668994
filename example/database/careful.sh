#!/bin/sh
# Lets the database refuse a second payment to the same employee.
set -e
sqlite3 pay.db "create table if not exists payments (employee primary key, cents, paid_at)"
while IFS=, read -r id name hours; do
  sqlite3 pay.db "insert or ignore into payments values ('$name', $hours * 2500, julianday())"
done < hours.csv
