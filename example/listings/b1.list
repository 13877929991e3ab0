listing	b1	2027-01-07T09:20:00Z
budget.xls	2	1	2027-01-05T08:00:00Z
cat.jpg	1	1	2027-01-05T08:00:00Z
crowded.zip	1	2	2027-01-05T08:00:00Z
fresh.log	1	1	2027-01-07T08:58:58Z
thesis.pdf	2	1	2027-01-02T08:00:00Z
upload.mp4	1	0	2027-01-07T09:10:00Z
end	6
