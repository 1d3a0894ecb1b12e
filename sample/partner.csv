id,at,event,ref,replaces,bank_ref,amount,currency
1,2027-01-02T23:10:00+08:00,received,P501,,B101,,
2,2027-01-03T00:35:00+08:00,received,P502,,B102,,
3,2027-01-03T03:15:00+08:00,received,P503,,B103,,
4,2027-01-03T10:20:00+08:00,paid,P501,,,1122000,PHP
5,2027-01-03T22:30:00+08:00,reissued,P504,P502,B104,,
6,2027-01-03T23:05:00+08:00,received,P505,,B105,,
7,2027-01-04T01:50:00+08:00,received,P506,,B106,,
8,2027-01-04T04:05:00+08:00,received,P507,,B107,,
9,2027-01-04T09:30:00+08:00,paid,P504,,,841500,PHP
10,2027-01-04T11:00:00+08:00,paid,P505,,,6300000,VND
11,2027-01-04T16:45:00+08:00,paid,P503,,,1683000,PHP
12,2027-01-04T23:35:00+08:00,received,P508,,B108,,
13,2027-01-05T00:05:00+08:00,received,P509,,B109,,
14,2027-01-05T02:25:00+08:00,amended,P509,,,,
15,2027-01-05T09:10:00+08:00,paid,P506,,,560500,PHP
16,2027-01-05T14:00:00+08:00,cancelled,P507,,,,
17,2027-01-05T15:40:00+08:00,paid,P508,,,560500,PHP
18,2027-01-05T22:45:00+08:00,received,P510,,B110,,
19,2027-01-06T08:00:00+08:00,cancelled,P510,,,,
20,2027-01-06T23:15:00+08:00,received,P511,,B111,,
