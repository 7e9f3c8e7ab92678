{
  "statutory_days": 20,
  "extension_days": 10,
  "reminder_days": 3,
  "time_zone": "Europe/London",
  "holidays": [
    "2026-12-25", "2026-12-28", "2027-01-01", "2027-03-26", "2027-03-29",
    "2027-05-03", "2027-05-31", "2027-08-30", "2027-12-27", "2027-12-28"
  ]
}
