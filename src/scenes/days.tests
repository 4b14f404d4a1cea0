// Local days, and what `days` lists for them.
import server/scenarios
import ./commands { expect_refused, output_of, summary }
import ./ledgers { with_oslo }

test "the days show what's missing" with scenarios {
  with_oslo(() => {
    expect output_of("days ledger Oslo") == """
      date        hours  high °C  low °C  rain mm  incomplete hours
      2020-01-08     24        -       -        -  24, the first ending 2020-01-08T00:00:00Z
      2020-01-10     24        -       -        -  24, the first ending 2020-01-10T00:00:00Z

      """
    expect output_of("run ledger --observations blank.csv --observations weather.csv")
      == summary(settled: 2)
    expect output_of("days ledger Oslo") == """
      date        hours  high °C  low °C    rain mm  incomplete hours
      2020-01-08     24     2.00    2.00  0.000 dry  none
      2020-01-09     24     2.00    2.00  0.000 dry  none
      2020-01-10     24     2.00    2.00          -  1, the first ending 2020-01-10T12:00:00Z

      """
    expect_refused("days ledger ' '", "the ledger has no place named  ")
  })
}
