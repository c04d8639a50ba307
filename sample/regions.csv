region,inside
World,
Europe,World
France,Europe
Brittany,France
Paris,France
Germany,Europe
Ireland,Europe
Spain,Europe
North America,World
Canada,North America
Mexico,North America
United States,North America
California,United States
Ohio,United States
Texas,United States
