{
  "mailings": [
    {
      "date": "2027-08-25",
      "synagogue": "Beth El",
      "letters": [
        {
          "household": "katz",
          "address": ["Ann Katz", "5 Elm Street"],
          "sections": [
            {
              "deceased": "aaron",
              "name": "Aaron Katz",
              "relationships": ["father of Ann"],
              "news": {
                "notices": [
                  {
                    "observance": {"day": "2027-09-22", "date": "20 Elul 5787"},
                    "particulars": {
                      "deceased_name": "Aaron Katz",
                      "address": ["Ann Katz", "5 Elm Street"]
                    }
                  }
                ],
                "withdrawn": []
              },
              "confirmed": [],
              "is_with_rabbi": false
            }
          ]
        }
      ]
    }
  ],
  "filed_count": 1,
  "readings": [{"sabbath": "2027-08-28", "entries": []}],
  "backlog": {"since": "2027-08-25", "waiting": {}},
  "reading_backlog": {"since": "2027-08-25", "waiting": {}}
}
