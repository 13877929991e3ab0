catalog	2027-01-07T09:00:00Z
budget.xls	2	2	2027-01-05T08:00:00Z	a1	b1	c1
cat.jpg	1	2	2027-01-05T08:00:00Z	a1	b1	d1
crowded.zip	1	2	2027-01-05T08:00:00Z	a1	a2	b1
fresh.log	1	2	2027-01-07T08:59:00Z	a2	b1	c1
thesis.pdf	3	2	2027-01-05T08:00:00Z	a1	b1	c1
end	5
