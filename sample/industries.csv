industry
Banking
Cars
Groceries
Soft drinks
