# What the scripts share. This file has no #! line, so it isn't run as a test.

# An awk function that fills date[0] onward with each day from the start of first_year to
# 1 January 2026, and returns the index of that last one.
calendar='function calendar(date, first_year,   month_days, year, month, day, count) {
  split("31 28 31 30 31 30 31 31 30 31 30 31", month_days)
  for (year = first_year; year <= 2025; year++) for (month = 1; month <= 12; month++)
    for (day = 1; day <= month_days[month] + (month == 2 && year % 4 == 0); day++)
      date[count++] = sprintf("%d-%02d-%02d", year, month, day)
  date[count] = "2026-01-01"
  return count
}
'

# Looks for a whole line in the file out, however its columns are spaced.
expect_line() {
  tr -s ' ' < out | grep -xF -- "$1" > /dev/null || { echo "expected: $1"; tail out; exit 1; }
}
