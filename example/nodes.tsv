a1	rack-a
a2	rack-a
b1	rack-b
c1	rack-c
d1	rack-d
