date,sample,result
2026-11-02,lake,120/124 98/98 141/145 202/206 88/92 160/160 131/135 170/174
2026-11-09,ridge,120/124 98/98 141/145 202/206 88/92 160/160 131/135 170/174
2026-11-16,road,124/128 98/102 141/141 202/202 88/88 160/164 131/131 174/178
2026-11-23,bog,120/124 98/98 141/145 202/206 88/92 160/160 135/135 -
2026-11-30,fen,120/120 102/102 145/145 - - - - -
