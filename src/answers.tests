// The rabbi's answer is told and read, even if its day has passed.
import server/scenarios
import ./commands { Relative, change, output_of, previewed, record_custom, remember_only }
import ./main { in_office }
import ./series { names_in, notices_in, ruled, run_on, started }

test "a ruling that comes after the day still brings a notice and a reading" {
  var record = started()
  for today in ["2027-01-15", "2027-01-25", "2027-02-01"] { _ = run_on(edit record, today) }
  outcome = run_on(edit record, "2027-02-02", ruled)
  expect notices_in(outcome.mailing) == ["levy samuel 2027-01-23"]
  expect names_in(outcome.readings[0]) == ["samuel 2027-01-23"]
  expect run_on(edit record, "2027-02-03", ruled).readings[0] == outcome.readings[0]
  expect names_in(run_on(edit record, "2027-02-08", ruled).readings[0]) == ["esther 2027-02-14"]
}

test "a yahrzeit that the rabbi corrects into the past is still told and read" {
  var record = started()
  _ = run_on(edit record, "2027-01-11", [("after,,", "after,Ruth isn't sure,")])
  outcome = run_on(edit record, "2027-01-13", [("after,,", "after,Ruth isn't sure,25 Tevet 5779")])
  expect notices_in(outcome.mailing) == ["cohen miriam 2027-01-04"]
  expect names_in(outcome.readings[0]) == ["miriam 2027-01-04"]
}

test "the rabbi's answer for a day that has passed is told by the family's own custom"
    with scenarios {
  in_office(() => {
    (family, default, days, evening, ending) = each(
      (
        "adar_1",
        "adar_2",
        ["02-19", "02-22", "02-24"],
        "Saturday, February 13",
        "Sunday, February 14, 2027 (7 Adar I 5787)",
      ),
      (
        "adar_2",
        "adar_1",
        ["03-19", "03-22", "03-24"],
        "Monday, March 15",
        "Tuesday, March 16, 2027 (7 Adar II 5787)",
      ),
    )
    remember_only([Relative("Aaron", "25 Adar 5775")])
    change("synagogue.json", "adar_2", default)
    record_custom("katz,,{family},,")
    expect output_of("run shul --today 2027-{days[0]} --allow-future").contains("1 new letter, 0")
    change("deceased.csv", "5775,,,,", "5775,,,unsure,")
    expect output_of("run shul --today 2027-{days[1]} --allow-future").contains("1 new letter, 1")
    change("deceased.csv", "unsure,", "unsure,7 Adar 5775")

    pages = previewed("2027-{days[2]}")
    expect pages.size == 3
    expect pages[0].ends_with("""
      YAHRZEIT NOTICE

      Dear Ann Katz,

      The yahrzeit of Aaron Katz, father of Ann, began at sunset
          on the evening of {evening}, 2027
      and ended at nightfall on {ending}. We
      are sorry that this notice comes late.

      May the memory of those you love be a blessing.

      Beth El

      """)
    expect pages[1].contains("not yet read:\n\nAaron Katz  7 Adar I")
      and pages[1].ends_with("evening of {evening}, 2027\n")
  })
}
