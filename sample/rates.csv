currency,rate,pay_currency
USD,56.00,PHP
USD,25450,VND
