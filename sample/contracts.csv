id,client,tune,industry,regions,start,end,exclusive
C-11,Harbor Bank,Morning Bell Brass,Banking,France,2026-07-01,2027-06-30,yes
C-12,Lindenkasse,Morning Bell,Banking,Germany,2027-11-01,2028-10-31,yes
C-13,Lone Star Motors,Open Road Acoustic,Cars,Texas,2025-01-01,forever,yes
C-14,Corner Basket,Pocket Polka,Groceries,Ireland; Spain,2027-01-01,2027-12-31,no
C-15,Fizzwell,Pocket Polka Whistled,Soft drinks,World,2026-01-01,2029-12-31,yes
