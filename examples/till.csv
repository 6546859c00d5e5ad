date,item,baked,sold
2027-02-28,Rye,50,10
2027-02-28,Total,50,10
2027-03-01,Rye,30,20
2027-03-01,Bun,30,15
2027-03-01,Total,60,35
2027-03-02,Rye,30,18
2027-03-02,Bun,20,25
2027-03-02,Total,50,43
2027-03 in all,,110,78
