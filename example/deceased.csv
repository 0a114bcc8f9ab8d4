id,name,hebrew_date,civil_date,sunset,doubt,ruling
abraham,Abraham Cohen,4 Shevat 5755,,,,
miriam,Miriam Adler,,2019-01-17,after,,
samuel,Samuel Levy,,2021-01-27,unknown,,
esther,Esther Toledano,7 Adar 5783,2023-02-28,before,,
isaac,Isaac Levy,30 Cheshvan 5780,,,,
golda,Golda Weiss,6 Shevat,,,,
