id,at,event,ref,replaces,recipient,amount,currency,rate,pay_currency
1,2027-01-02T10:05:00-05:00,sent,B101,,Ana Cruz,20000,USD,56.10,PHP
2,2027-01-02T11:30:00-05:00,sent,B102,,Jose Ryes,15000,USD,56.10,PHP
3,2027-01-02T14:10:00-05:00,sent,B103,,Liza Santos,30000,USD,56.10,PHP
4,2027-01-03T09:15:00-05:00,cancelled,B102,,,,,,
5,2027-01-03T09:20:00-05:00,reissued,B104,B102,Jose Reyes,,,,
6,2027-01-03T10:00:00-05:00,sent,B105,,Nguyen Thi Lan,25000,USD,25400,VND
7,2027-01-03T12:45:00-05:00,sent,B106,,Marco Dizon,10000,USD,56.05,PHP
8,2027-01-03T15:00:00-05:00,sent,B107,,Rosa Bautista,12000,USD,56.05,PHP
9,2027-01-04T09:00:00-05:00,cancelled,B103,,,,,,
10,2027-01-04T09:05:00-05:00,refunded,B103,,,30000,USD,,
11,2027-01-04T10:30:00-05:00,reissued,B108,B106,,,,,
12,2027-01-04T11:00:00-05:00,sent,B109,,Tran Van Minh,8000,USD,25400,VND
13,2027-01-04T13:20:00-05:00,amended,B109,,,9000,USD,25400,VND
14,2027-01-05T09:40:00-05:00,sent,B110,,Carlo Mendoza,5000,USD,56.00,PHP
15,2027-01-05T16:00:00-05:00,cancelled,B110,,,,,,
16,2027-01-06T09:00:00-05:00,refunded,B110,,,5000,USD,,
17,2027-01-06T10:10:00-05:00,sent,B111,,Elena Ramos,7500,USD,56.00,PHP
18,2027-01-07T11:00:00-05:00,cancelled,B111,,,,,,
19,2027-01-07T15:30:00-05:00,sent,B112,,Ana Cruz,20000,USD,55.95,PHP
