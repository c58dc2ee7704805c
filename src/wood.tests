import ./samples { date, spruce }

fn is_ready(cut_on: Str, today: Str) -> Bool {
  Wood { ..spruce(), cut_on: date(cut_on) }.is_seasoned(date(today))
}

test "wood is seasoned on the fifth anniversary of its cutting" {
  expect not is_ready("2022-03-01", "2027-02-28") and is_ready("2022-03-01", "2027-03-01")
  expect not is_ready("2020-02-29", "2025-02-28") and is_ready("2020-02-29", "2025-03-01")
  expect not is_ready("2021-12-31", "2026-01-01") and is_ready("2021-12-31", "2027-01-01")
  expect not is_ready("9999-12-31", "2027-03-01") and is_ready("1715-06-01", "2027-03-01")
}
