# reshape

Converts between wide records, with one field for each measurement, and long records, with one row
for each.
