date,sample,result
2026-11-02,bog,120/124 98/98 141/145 202/206 88/92 160/160 - -
2026-11-09,ridge,120/124 98/98 141/145 202/206 88/92 160/160 131/135 170/174
2026-11-16,lake,120/124 98/98 141/145 202/206 88/92 160/160 - 170/174
2026-11-23,road,124/128 98/102 141/141 202/202 88/88 160/164 131/131 174/178
2026-11-30,ford,124/128 98/102 141/141 202/202 88/88 160/164 131/131 174/182
2026-12-07,cabin,124/128 - - 202/202 - - - -
2026-12-14,lake,120/124 98/98 141/145 202/206 88/92 160/160 135/135 170/174
2026-12-21,moose,120/120 102/102 145/145 206/206 92/92 164/164 - -
2027-01-04,moose,withdrawn
2027-01-11,ford,124/128 98/102 141/141 202/202 88/88 160/164 131/131 174/178
2027-01-18,trail,120/124 98/98 141/145 202/206 88/92 160/160 131/131 170/170
