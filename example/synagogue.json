{
  "name": "Congregation Beth Shalom",
  "notice_days": 21,
  "rules": {
    "leap_adar": "adar_2",
    "missing_30th": "by_first_year",
    "missing_adar_30th": "shevat_30"
  }
}
