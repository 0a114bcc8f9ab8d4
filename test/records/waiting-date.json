{
  "mailings": [],
  "filed_count": 0,
  "readings": [{"sabbath": "2027-01-09", "entries": []}],
  "backlog": {"since": "2027-01-08", "waiting": {"aaron": "2027-01-08"}},
  "reading_backlog": {"since": "2027-01-08", "waiting": {}}
}
