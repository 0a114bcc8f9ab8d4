{
  "mailings": [
    {
      "date": "2027-02-12",
      "synagogue": "Beth El",
      "letters": [
        {
          "household": "katz",
          "address": ["Ann Katz", "5 Elm Street"],
          "sections": [
            {
              "deceased": "aaron",
              "name": "Aaron Katz",
              "relationships": ["father of Ann"],
              "news": {
                "notices": [
                  {
                    "observance": {"day": "2027-03-04", "date": "25 Adar I 5787"},
                    "particulars": {
                      "deceased_name": "Aaron Katz",
                      "address": ["Ann Katz", "5 Elm Street"]
                    }
                  }
                ],
                "withdrawn": []
              },
              "confirmed": [],
              "is_with_rabbi": false,
              "is_still_mourned": true,
              "promises_notice": true
            }
          ]
        }
      ]
    }
  ],
  "filed_count": 1,
  "readings": [{"sabbath": "2027-02-13", "entries": []}, {"sabbath": "2027-02-20", "entries": []}],
  "backlog": {"since": "2027-02-19", "waiting": {}},
  "reading_backlog": {"since": "2027-02-12", "waiting": {}},
  "premature": {},
  "closure": {"printed": {}},
  "withheld": []
}
