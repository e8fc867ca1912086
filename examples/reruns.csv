date,sample,result
2026-11-02,bog,120/124 98/98 141/145 202/206 88/92 160/160 - -
2026-12-21,moose,120/120 102/102 145/145 206/206 92/92 164/164 - -
2027-01-04,moose,withdrawn
2027-01-25,bog,* * * * * * 131/135 *
2027-02-08,bog,* * * * * * 131/135! *
