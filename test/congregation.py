#!/usr/bin/env python3
"""Runs the built program for a large congregation over four years, with long closures.

What reaches the outbox is compared with a model that works out the calendar from the molad, and
shares nothing with the program.
"""
import collections
import datetime
import json
import os
import pathlib
import random
import re
import subprocess

PEOPLE, HOUSEHOLDS, NOTICE_DAYS = 6000, 2500, 30
NOTIFIED = 2000  # The households from this number on are marked no.
DAY = datetime.timedelta(days=1)
CHOICES = {
    "leap_adar": ["adar_2", "adar_1", "both"],
    "missing_30th": ["by_first_year", "day_29", "next_month"],
    "missing_adar_30th": ["shevat_30", "adar_29", "nisan_1"],
}
RULES = {question: answers[0] for question, answers in CHOICES.items()}


def new_year(year):
    def elapsed(year):
        months = (235 * year - 234) // 19
        days = 29 * months + (12084 + 13753 * months) // 25920
        return days + (3 * (days + 1) % 7 < 3)

    before, now, after = map(elapsed, [year - 1, year, year + 1])
    delay = 2 if after - now == 356 else 1 if now - before == 382 else 0
    return datetime.date.fromordinal(now + delay - 1373427)


def month_lengths(year):
    days = (new_year(year + 1) - new_year(year)).days
    adar = {"Adar I": 30, "Adar II": 29} if days > 360 else {"Adar": 29}
    return {
        "Tishrei": 30, "Cheshvan": 29 + (days % 10 == 5), "Kislev": 30 - (days % 10 == 3),
        "Tevet": 29, "Shevat": 30, **adar,
        "Nisan": 30, "Iyar": 29, "Sivan": 30, "Tammuz": 29, "Av": 30, "Elul": 29,
    }


DATES = [
    (year, month, day)
    for year in range(5660, 5861)
    for month, length in month_lengths(year).items()
    for day in range(1, length + 1)
]
CIVIL = {date: new_year(5660) + index * DAY for index, date in enumerate(DATES)}


def observed(died, year, custom):
    death_year, month, day = died
    if (year, month, day) in CIVIL:
        return [CIVIL[year, month, day]]
    if month == "Adar":
        first, second = CIVIL[year, "Adar I", day], CIVIL[year, "Adar II", day]
        return {"adar_1": [first], "adar_2": [second], "both": [first, second]}[custom["leap_adar"]]
    if (month, day) == ("Adar I", 30):
        month, day = custom["missing_adar_30th"].split("_")
        return [CIVIL[year, month.title(), int(day)]]
    if month.startswith("Adar"):
        return [CIVIL[year, "Adar", day]]
    by_first_year = (death_year + 1, month, 30) in CIVIL
    later = {"day_29": 0, "next_month": 1, "by_first_year": by_first_year}[custom["missing_30th"]]
    return [CIVIL[year, month, 29] + later * DAY]


def write_csv(name, header, rows):
    lines = [header] + [",".join(map(str, row)) for row in rows]
    pathlib.Path(name).write_text("\n".join(lines) + "\n")


def make_office():
    """Writes the office's files, and returns every (household, person, day) that's observed."""
    past = [date for date in DATES if date[0] < 5781]
    awkward = [date for date in past if date[2] == 30]
    deaths = [random.choice(random.choice([past, past, awkward])) for _ in range(PEOPLE)]
    customs = [
        {question: random.choice(answers + ["", ""]) for question, answers in CHOICES.items()}
        for _ in range(HOUSEHOLDS)
    ]
    ties = [(h, p) for p in range(PEOPLE) for h in random.sample(range(NOTIFIED), 2)]
    ties += [(random.randrange(NOTIFIED, HOUSEHOLDS), p) for p in range(0, PEOPLE, 3)]

    settings = {"name": "Beth El", "notice_days": NOTICE_DAYS, "rules": RULES}
    pathlib.Path("synagogue.json").write_text(json.dumps(settings))
    write_csv("months.csv", "year,month,first_day",
              [(year, month, CIVIL[year, month, 1]) for year, month, day in DATES if day == 1])
    write_csv("deceased.csv", "id,name,hebrew_date,civil_date,sunset,doubt,ruling",
              [(p, f"P{p}", "", CIVIL[died] - p % 2 * DAY, ["before", "after"][p % 2], "", "")
               for p, died in enumerate(deaths)])
    write_csv("households.csv", "id,name,address,notices",
              [(h, f"H{h}", f"{h} Main Street", ["yes", ""][h % 2] if h < NOTIFIED else "no")
               for h in range(HOUSEHOLDS)])
    write_csv("mourners.csv", "household,deceased,relationship,mourner",
              [(h, p, "parent", name) for h, p in ties for name in ["Ann", "Ben"]])
    write_csv("customs.csv", "household,deceased," + ",".join(CHOICES),
              [(h, "", *custom.values()) for h, custom in enumerate(customs)])

    return [
        (h, p, day)
        for h, p in ties
        for year in range(5781, 5786)
        for day in observed(deaths[p], year, {q: customs[h][q] or RULES[q] for q in RULES})
    ]


def day_after(evening):
    return datetime.datetime.strptime(evening, "%A, %B %d, %Y").date() + DAY


def mailed():
    for file in pathlib.Path("outbox").glob("letters-*"):
        letters = file.read_text().split("\f")
        households = [int(re.search(r"Dear H(\d+)", letter)[1]) for letter in letters]
        assert len(set(households)) == len(letters), f"{file} has two letters to one household"
        for household, letter in zip(households, letters):
            notices = re.findall(r"yahrzeit of P(\d+)[^.]*?the evening of (.*)", letter)
            for person, evening in notices:
                yield household, int(person), day_after(evening)


def read_aloud():
    for file in pathlib.Path("outbox").glob("sabbath-*"):
        person = None
        for name, evening in re.findall(r"^P?(\d*) .*evening of (.*)", file.read_text(), re.M):
            person = name or person
            yield int(person), day_after(evening)


def compare(what, actual, expected):
    actual, expected = collections.Counter(actual), collections.Counter(expected)
    extra, missing = list(actual - expected), list(expected - actual)
    assert expected and actual == expected, f"{what}: extra {extra[:3]}, missing {missing[:3]}"


def run(today, *options):
    command = [os.environ["PROGRAM"], "run", ".", "--today", str(today), *options]
    return subprocess.run(command, check=True, stdout=subprocess.PIPE, text=True).stdout


def close_for_90_days(today):
    """Prepares for the longest closure, comes in once, and returns the day the office opens."""
    lists = re.findall(r"outbox/sabbath-\S*txt", run(today, f"--closed-through={today + 90 * DAY}"))
    days = [today + ahead * DAY for ahead in range(1, 98)]
    assert lists == [f"outbox/sabbath-{day}.txt" for day in days if day.weekday() == 5]
    printed = [pathlib.Path(file).read_text() for file in lists]
    assert not any("earlier weeks" in text for text in printed[1:]), "a name is read late"

    said = run(today + 40 * DAY) + run(today + 91 * DAY)
    assert "changed" not in said and printed == [pathlib.Path(file).read_text() for file in lists]
    for file in re.findall(r"outbox/letters-\S*txt", said):
        assert "sorry" not in pathlib.Path(file).read_text(), "a notice is late"
    return today + 91 * DAY


def main():
    random.seed(18)
    observances = make_office()
    first = today = datetime.date(2020, 10, 1)
    for gap in [0, 0, 1, 1, 7, 7, 45, 200, 3, 400, 30, 14, 365, 2, 380]:
        today += gap * DAY
        run(today)

    today = close_for_90_days(today)

    last_evening = today + NOTICE_DAYS * DAY
    compare("letters", mailed(),
            [(h, p, day) for h, p, day in observances
             if h < NOTIFIED and first <= day <= last_evening + DAY])
    sabbath = today + ((4 - today.weekday()) % 7 + 1) * DAY
    compare("readings", read_aloud(),
            {(p, day) for _, p, day in observances if first <= day < sabbath + 7 * DAY})


main()
