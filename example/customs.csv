household,deceased,leap_adar,missing_30th,missing_adar_30th
toledano,,both,,
levy,isaac,,next_month,
