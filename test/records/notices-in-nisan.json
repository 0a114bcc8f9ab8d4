{
  "mailings": [
    {
      "date": "2025-03-24",
      "synagogue": "Beth El",
      "letters": [
        {
          "household": "katz",
          "address": [
            "Ann Katz",
            "5 Elm Street"
          ],
          "sections": [
            {
              "deceased": "aaron",
              "name": "Aaron Katz",
              "relationships": [
                "father of Ann"
              ],
              "news": {
                "notices": [
                  {
                    "observance": {
                      "day": "2025-04-12",
                      "date": "14 Nisan 5785"
                    },
                    "particulars": {
                      "deceased_name": "Aaron Katz",
                      "address": [
                        "Ann Katz",
                        "5 Elm Street"
                      ]
                    }
                  }
                ],
                "withdrawn": []
              },
              "confirmed": [],
              "is_with_rabbi": false
            },
            {
              "deceased": "boaz",
              "name": "Boaz Katz",
              "relationships": [
                "father of Ann"
              ],
              "news": {
                "notices": [
                  {
                    "observance": {
                      "day": "2025-04-13",
                      "date": "15 Nisan 5785"
                    },
                    "particulars": {
                      "deceased_name": "Boaz Katz",
                      "address": [
                        "Ann Katz",
                        "5 Elm Street"
                      ]
                    }
                  }
                ],
                "withdrawn": []
              },
              "confirmed": [],
              "is_with_rabbi": false
            }
          ]
        }
      ]
    }
  ],
  "filed_count": 1,
  "readings": [
    {
      "sabbath": "2025-03-29",
      "entries": []
    }
  ],
  "backlog": {
    "since": "2025-03-24",
    "waiting": {}
  },
  "reading_backlog": {
    "since": "2025-03-24",
    "waiting": {}
  }
}
