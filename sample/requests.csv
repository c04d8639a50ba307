id,client,tune,industry,regions,start,end,exclusive
R-101,Meridian Savings,Morning Bell Bossa,Banking,Europe,2027-03-01,2028-02-29,yes
R-102,Maple Auto,Open Road Synth,Cars,Canada,2027-04-01,2028-03-31,yes
R-103,Volta Cars,Open Road,Cars,North America,2027-06-01,2028-05-31,no
R-104,Green Grocer,Pocket Polka Whistled,Groceries,Ireland,2027-05-01,2028-04-30,yes
R-105,Popsy Cola,Pocket Polka,Soft drinks,Mexico,2027-02-01,2027-12-31,no
R-106,Harbor Bank,Three-Note Bell,Banking,Paris,2027-02-01,2027-12-31,yes
