id,first,last,amount
insurance,2024-02-04,2024-05-04,10000.00
rebate,2024-02-01,2024-02-29,-500.00
refit,2024-08-01,2024-08-07,2100.00
