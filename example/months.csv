year,month,first_day
5770,Tishrei,2009-09-19
5770,Cheshvan,2009-10-19
5770,Kislev,2009-11-18
5770,Tevet,2009-12-18
5770,Shevat,2010-01-16
5770,Adar,2010-02-15
5770,Nisan,2010-03-16
5770,Iyar,2010-04-15
5770,Sivan,2010-05-14
5770,Tammuz,2010-06-13
5770,Av,2010-07-12
5770,Elul,2010-08-11
5771,Tishrei,2010-09-09
5771,Cheshvan,2010-10-09
5771,Kislev,2010-11-08
5771,Tevet,2010-12-08
5771,Shevat,2011-01-06
5771,Adar I,2011-02-05
5771,Adar II,2011-03-07
5771,Nisan,2011-04-05
5771,Iyar,2011-05-05
5771,Sivan,2011-06-03
5771,Tammuz,2011-07-03
5771,Av,2011-08-01
5771,Elul,2011-08-31
5772,Tishrei,2011-09-29
5772,Cheshvan,2011-10-29
5772,Kislev,2011-11-27
5772,Tevet,2011-12-27
5772,Shevat,2012-01-25
5772,Adar,2012-02-24
5772,Nisan,2012-03-24
5772,Iyar,2012-04-23
5772,Sivan,2012-05-22
5772,Tammuz,2012-06-21
5772,Av,2012-07-20
5772,Elul,2012-08-19
5773,Tishrei,2012-09-17
5773,Cheshvan,2012-10-17
5773,Kislev,2012-11-15
5773,Tevet,2012-12-14
5773,Shevat,2013-01-12
5773,Adar,2013-02-11
5773,Nisan,2013-03-12
5773,Iyar,2013-04-11
5773,Sivan,2013-05-10
5773,Tammuz,2013-06-09
5773,Av,2013-07-08
5773,Elul,2013-08-07
5774,Tishrei,2013-09-05
5774,Cheshvan,2013-10-05
5774,Kislev,2013-11-04
5774,Tevet,2013-12-04
5774,Shevat,2014-01-02
5774,Adar I,2014-02-01
5774,Adar II,2014-03-03
5774,Nisan,2014-04-01
5774,Iyar,2014-05-01
5774,Sivan,2014-05-30
5774,Tammuz,2014-06-29
5774,Av,2014-07-28
5774,Elul,2014-08-27
5775,Tishrei,2014-09-25
5775,Cheshvan,2014-10-25
5775,Kislev,2014-11-23
5775,Tevet,2014-12-23
5775,Shevat,2015-01-21
5775,Adar,2015-02-20
5775,Nisan,2015-03-21
5775,Iyar,2015-04-20
5775,Sivan,2015-05-19
5775,Tammuz,2015-06-18
5775,Av,2015-07-17
5775,Elul,2015-08-16
5776,Tishrei,2015-09-14
5776,Cheshvan,2015-10-14
5776,Kislev,2015-11-13
5776,Tevet,2015-12-13
5776,Shevat,2016-01-11
5776,Adar I,2016-02-10
5776,Adar II,2016-03-11
5776,Nisan,2016-04-09
5776,Iyar,2016-05-09
5776,Sivan,2016-06-07
5776,Tammuz,2016-07-07
5776,Av,2016-08-05
5776,Elul,2016-09-04
5777,Tishrei,2016-10-03
5777,Cheshvan,2016-11-02
5777,Kislev,2016-12-01
5777,Tevet,2016-12-30
5777,Shevat,2017-01-28
5777,Adar,2017-02-27
5777,Nisan,2017-03-28
5777,Iyar,2017-04-27
5777,Sivan,2017-05-26
5777,Tammuz,2017-06-25
5777,Av,2017-07-24
5777,Elul,2017-08-23
5778,Tishrei,2017-09-21
5778,Cheshvan,2017-10-21
5778,Kislev,2017-11-19
5778,Tevet,2017-12-19
5778,Shevat,2018-01-17
5778,Adar,2018-02-16
5778,Nisan,2018-03-17
5778,Iyar,2018-04-16
5778,Sivan,2018-05-15
5778,Tammuz,2018-06-14
5778,Av,2018-07-13
5778,Elul,2018-08-12
5779,Tishrei,2018-09-10
5779,Cheshvan,2018-10-10
5779,Kislev,2018-11-09
5779,Tevet,2018-12-09
5779,Shevat,2019-01-07
5779,Adar I,2019-02-06
5779,Adar II,2019-03-08
5779,Nisan,2019-04-06
5779,Iyar,2019-05-06
5779,Sivan,2019-06-04
5779,Tammuz,2019-07-04
5779,Av,2019-08-02
5779,Elul,2019-09-01
5780,Tishrei,2019-09-30
5780,Cheshvan,2019-10-30
5780,Kislev,2019-11-29
5780,Tevet,2019-12-29
5780,Shevat,2020-01-27
5780,Adar,2020-02-26
5780,Nisan,2020-03-26
5780,Iyar,2020-04-25
5780,Sivan,2020-05-24
5780,Tammuz,2020-06-23
5780,Av,2020-07-22
5780,Elul,2020-08-21
5781,Tishrei,2020-09-19
5781,Cheshvan,2020-10-19
5781,Kislev,2020-11-17
5781,Tevet,2020-12-16
5781,Shevat,2021-01-14
5781,Adar,2021-02-13
5781,Nisan,2021-03-14
5781,Iyar,2021-04-13
5781,Sivan,2021-05-12
5781,Tammuz,2021-06-11
5781,Av,2021-07-10
5781,Elul,2021-08-09
5782,Tishrei,2021-09-07
5782,Cheshvan,2021-10-07
5782,Kislev,2021-11-05
5782,Tevet,2021-12-05
5782,Shevat,2022-01-03
5782,Adar I,2022-02-02
5782,Adar II,2022-03-04
5782,Nisan,2022-04-02
5782,Iyar,2022-05-02
5782,Sivan,2022-05-31
5782,Tammuz,2022-06-30
5782,Av,2022-07-29
5782,Elul,2022-08-28
5783,Tishrei,2022-09-26
5783,Cheshvan,2022-10-26
5783,Kislev,2022-11-25
5783,Tevet,2022-12-25
5783,Shevat,2023-01-23
5783,Adar,2023-02-22
5783,Nisan,2023-03-23
5783,Iyar,2023-04-22
5783,Sivan,2023-05-21
5783,Tammuz,2023-06-20
5783,Av,2023-07-19
5783,Elul,2023-08-18
5784,Tishrei,2023-09-16
5784,Cheshvan,2023-10-16
5784,Kislev,2023-11-14
5784,Tevet,2023-12-13
5784,Shevat,2024-01-11
5784,Adar I,2024-02-10
5784,Adar II,2024-03-11
5784,Nisan,2024-04-09
5784,Iyar,2024-05-09
5784,Sivan,2024-06-07
5784,Tammuz,2024-07-07
5784,Av,2024-08-05
5784,Elul,2024-09-04
5785,Tishrei,2024-10-03
5785,Cheshvan,2024-11-02
5785,Kislev,2024-12-02
5785,Tevet,2025-01-01
5785,Shevat,2025-01-30
5785,Adar,2025-03-01
5785,Nisan,2025-03-30
5785,Iyar,2025-04-29
5785,Sivan,2025-05-28
5785,Tammuz,2025-06-27
5785,Av,2025-07-26
5785,Elul,2025-08-25
5786,Tishrei,2025-09-23
5786,Cheshvan,2025-10-23
5786,Kislev,2025-11-21
5786,Tevet,2025-12-21
5786,Shevat,2026-01-19
5786,Adar,2026-02-18
5786,Nisan,2026-03-19
5786,Iyar,2026-04-18
5786,Sivan,2026-05-17
5786,Tammuz,2026-06-16
5786,Av,2026-07-15
5786,Elul,2026-08-14
5787,Tishrei,2026-09-12
5787,Cheshvan,2026-10-12
5787,Kislev,2026-11-11
5787,Tevet,2026-12-11
5787,Shevat,2027-01-09
5787,Adar I,2027-02-08
5787,Adar II,2027-03-10
5787,Nisan,2027-04-08
5787,Iyar,2027-05-08
5787,Sivan,2027-06-06
5787,Tammuz,2027-07-06
5787,Av,2027-08-04
5787,Elul,2027-09-03
5788,Tishrei,2027-10-02
5788,Cheshvan,2027-11-01
5788,Kislev,2027-12-01
5788,Tevet,2027-12-31
5788,Shevat,2028-01-29
5788,Adar,2028-02-28
5788,Nisan,2028-03-28
5788,Iyar,2028-04-27
5788,Sivan,2028-05-26
5788,Tammuz,2028-06-25
5788,Av,2028-07-24
5788,Elul,2028-08-23
5789,Tishrei,2028-09-21
5789,Cheshvan,2028-10-21
5789,Kislev,2028-11-19
5789,Tevet,2028-12-19
5789,Shevat,2029-01-17
5789,Adar,2029-02-16
5789,Nisan,2029-03-17
5789,Iyar,2029-04-16
5789,Sivan,2029-05-15
5789,Tammuz,2029-06-14
5789,Av,2029-07-13
5789,Elul,2029-08-12
5790,Tishrei,2029-09-10
5790,Cheshvan,2029-10-10
5790,Kislev,2029-11-08
5790,Tevet,2029-12-07
5790,Shevat,2030-01-05
5790,Adar I,2030-02-04
5790,Adar II,2030-03-06
5790,Nisan,2030-04-04
5790,Iyar,2030-05-04
5790,Sivan,2030-06-02
5790,Tammuz,2030-07-02
5790,Av,2030-07-31
5790,Elul,2030-08-30
5791,Tishrei,2030-09-28
5791,Cheshvan,2030-10-28
5791,Kislev,2030-11-27
5791,Tevet,2030-12-27
5791,Shevat,2031-01-25
5791,Adar,2031-02-24
5791,Nisan,2031-03-25
5791,Iyar,2031-04-24
5791,Sivan,2031-05-23
5791,Tammuz,2031-06-22
5791,Av,2031-07-21
5791,Elul,2031-08-20
5792,Tishrei,2031-09-18
5792,Cheshvan,2031-10-18
5792,Kislev,2031-11-16
5792,Tevet,2031-12-16
5792,Shevat,2032-01-14
5792,Adar,2032-02-13
5792,Nisan,2032-03-13
5792,Iyar,2032-04-12
5792,Sivan,2032-05-11
5792,Tammuz,2032-06-10
5792,Av,2032-07-09
5792,Elul,2032-08-08
5793,Tishrei,2032-09-06
5793,Cheshvan,2032-10-06
5793,Kislev,2032-11-04
5793,Tevet,2032-12-03
5793,Shevat,2033-01-01
5793,Adar I,2033-01-31
5793,Adar II,2033-03-02
5793,Nisan,2033-03-31
5793,Iyar,2033-04-30
5793,Sivan,2033-05-29
5793,Tammuz,2033-06-28
5793,Av,2033-07-27
5793,Elul,2033-08-26
5794,Tishrei,2033-09-24
5794,Cheshvan,2033-10-24
5794,Kislev,2033-11-23
5794,Tevet,2033-12-23
5794,Shevat,2034-01-21
5794,Adar,2034-02-20
5794,Nisan,2034-03-21
5794,Iyar,2034-04-20
5794,Sivan,2034-05-19
5794,Tammuz,2034-06-18
5794,Av,2034-07-17
5794,Elul,2034-08-16
5795,Tishrei,2034-09-14
5795,Cheshvan,2034-10-14
5795,Kislev,2034-11-13
5795,Tevet,2034-12-13
5795,Shevat,2035-01-11
5795,Adar I,2035-02-10
5795,Adar II,2035-03-12
5795,Nisan,2035-04-10
5795,Iyar,2035-05-10
5795,Sivan,2035-06-08
5795,Tammuz,2035-07-08
5795,Av,2035-08-06
5795,Elul,2035-09-05
5796,Tishrei,2035-10-04
5796,Cheshvan,2035-11-03
5796,Kislev,2035-12-02
5796,Tevet,2036-01-01
5796,Shevat,2036-01-30
5796,Adar,2036-02-29
5796,Nisan,2036-03-29
5796,Iyar,2036-04-28
5796,Sivan,2036-05-27
5796,Tammuz,2036-06-26
5796,Av,2036-07-25
5796,Elul,2036-08-24
5797,Tishrei,2036-09-22
5797,Cheshvan,2036-10-22
5797,Kislev,2036-11-20
5797,Tevet,2036-12-19
5797,Shevat,2037-01-17
5797,Adar,2037-02-16
5797,Nisan,2037-03-17
5797,Iyar,2037-04-16
5797,Sivan,2037-05-15
5797,Tammuz,2037-06-14
5797,Av,2037-07-13
5797,Elul,2037-08-12
5798,Tishrei,2037-09-10
5798,Cheshvan,2037-10-10
5798,Kislev,2037-11-09
5798,Tevet,2037-12-09
5798,Shevat,2038-01-07
5798,Adar I,2038-02-06
5798,Adar II,2038-03-08
5798,Nisan,2038-04-06
5798,Iyar,2038-05-06
5798,Sivan,2038-06-04
5798,Tammuz,2038-07-04
5798,Av,2038-08-02
5798,Elul,2038-09-01
5799,Tishrei,2038-09-30
5799,Cheshvan,2038-10-30
5799,Kislev,2038-11-28
5799,Tevet,2038-12-28
5799,Shevat,2039-01-26
5799,Adar,2039-02-25
5799,Nisan,2039-03-26
5799,Iyar,2039-04-25
5799,Sivan,2039-05-24
5799,Tammuz,2039-06-23
5799,Av,2039-07-22
5799,Elul,2039-08-21
5800,Tishrei,2039-09-19
5800,Cheshvan,2039-10-19
5800,Kislev,2039-11-18
5800,Tevet,2039-12-18
5800,Shevat,2040-01-16
5800,Adar,2040-02-15
5800,Nisan,2040-03-15
5800,Iyar,2040-04-14
5800,Sivan,2040-05-13
5800,Tammuz,2040-06-12
5800,Av,2040-07-11
5800,Elul,2040-08-10
