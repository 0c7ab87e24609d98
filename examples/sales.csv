store,date,amount
South,2025-02-03,330
North,2025-02-03,120
North,2025-02-03,-10
North,2024-02-05,100
South,2024-02-05,400
South,2025-02-02,7
South,2025-02-04,50
South,2024-02-06,9
North,2025-02-04,60
North,2024-02-07,80
