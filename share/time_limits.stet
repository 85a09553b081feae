// How long a turn may take.

pub table TimeLimit | label: Str   | length: Duration? {
  unlimited         | "None"       | none
  ten_minutes       | "10 minutes" | 10m
  one_hour          | "1 hour"     | 1h
  one_day           | "1 day"      | 24h
  three_days        | "3 days"     | 72h
}
