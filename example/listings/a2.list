listing	a2	2027-01-07T08:30:00Z
crowded.zip	1	1	2027-01-05T08:00:00Z
deleted.tmp	1	0	2027-01-02T08:00:00Z
thesis.pdf	3	0	2027-01-05T08:00:00Z
end	3
