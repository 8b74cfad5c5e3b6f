order,zip,quantity,price,shipped,gift,note
AB1234,90210,3,19.99,2026-11-02,no,
CD5678,10001,12,5,2026-11-03,no,
EF9012,02134,1,120.50,2026-11-03,yes,"Leave at the door, please"
GH3456,60601,n/a,7.25,2026-11-05,no,
IJ7890,73301,2,7.25,,no,
KL-123,94105,7,64,2026-11-31,no,Call first
MN2345,30301,1,19.99,2026-12-01,yes,
OP6789,98101,4,0.99,2026-12-01,no,
QR0123,33101,25,12.00,2026-12-02,no,
ST4567,80202,2,3.10,2026-12-04,no,
UV8901,19103,1,42.00,2026-12-07,no,
