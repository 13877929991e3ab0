listing	c1	2027-01-07T09:10:00Z
budget.xls	2	2	2027-01-05T08:00:00Z
fresh.log	1	2	2027-01-07T08:58:59Z
end	2
