{
  "mailings": [],
  "filed_count": 0,
  "readings": [{"sabbath": "2027-01-02", "entries": []}, {"sabbath": "2027-01-09", "entries": []}],
  "backlog": {"since": "2026-12-28", "waiting": {"caleb": "2026-12-28", "boaz": "2026-12-28"}},
  "reading_backlog": {"since": "2026-12-28", "waiting": {}},
  "premature": {"caleb": {"hebrew_date": "28 Tevet 5787"}},
  "closure": {
    "through": "2027-01-08",
    "printed": {
      "2027-01-02": {"list": {"sabbath": "2027-01-02", "entries": []}, "is_changed": false},
      "2027-01-09": {"list": {"sabbath": "2027-01-09", "entries": []}, "is_changed": false}
    }
  },
  "withheld": [
    {
      "household": "katz",
      "deceased": "aaron",
      "observance": {"day": "2027-01-20", "date": "12 Shevat 5787"},
      "is_for_lists_only": false
    }
  ],
  "raised": {
    "boaz": {
      "dates": {"hebrew_date": "30 Cheshvan 5773"},
      "sunset": "unknown",
      "years": [5773],
      "question": {"doubt": "no_such_date", "candidates": ["30 Cheshvan 5773"]},
      "had_note": false
    }
  },
  "unread": {
    "dated": [
      {
        "household": "katz",
        "deceased": "aaron",
        "observance": {"day": "2027-01-20", "date": "12 Shevat 5787"}
      }
    ],
    "undated": []
  },
  "letter_backlog": {
    "dates": {"since": "2026-12-28", "waiting": {"caleb": "2026-12-28", "boaz": "2026-12-28"}},
    "customs": []
  }
}
