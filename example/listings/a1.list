listing	a1	2027-01-07T09:05:00Z
budget.xls	1	0	2027-01-02T08:00:00Z
budget.xls	2	0	2027-01-05T08:00:00Z
cat.jpg	1	0	2027-01-05T08:00:00Z
crowded.zip	1	0	2027-01-05T08:00:00Z
thesis.pdf	3	0	2027-01-05T08:00:00Z
end	5
