id,payer,amount,currency,rate,pay_currency
W1,bank,30000,USD,56.20,PHP
W2,bank,10000,USD,,
