// Lists what was sent, for when a family calls to ask.
import unicode
import ./mailing { Mailing }
import ./notices { Notice }

pub fn report(mailings: [Mailing], household: Str?) -> Text {
  var rows: List<List<Text>> = [
    ["Mailing", "Sent", "Household", "Kind", "In memory of", "Evening", "Hebrew date"],
  ]
  for index, mailing in mailings {
    for letter in mailing.letters {
      if household is some(id) and id != Str(letter.household) { continue }
      sent: List<Text> = ["{index + 1}", "{mailing.date}", "{letter.household}"]
      for section in letter.sections {
        for notice in section.news.withdrawn { rows.push(sent + cells("withdrawal", notice)) }
        kind = if section.news.withdrawn.is_empty() { "notice" } else { "correction" }
        for notice in section.news.notices { rows.push(sent + cells(kind, notice)) }
      }
    }
  }

  if rows.size == 1 { "No letters are on record.\n" } else { unicode.format_table(rows, []) }
}

fn cells(kind: Str, notice: Notice) -> List<Text> {
  observance = notice.observance
  [kind, notice.particulars.deceased_name, "{observance.day.eve()}", "{observance.date}"]
}
