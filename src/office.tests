import ./samples { example_office }

test "each question takes the closest custom that answers it" {
  office = example_office([("toledano,,both,,", "levy,,both,day_29,")])
  levy = office.households["levy"]
  expect office.custom_for(levy, levy.remembers["isaac"])
    == Custom { leap_adar: :both, missing_30th: :next_month, missing_adar_30th: :shevat_30 }
  expect office.custom_for(levy, levy.remembers["samuel"]).missing_30th is :day_29
}
