lullaby-1
Herons at Dusk
ECDG––ECDG––E–DG–EGEDC
ECDG...DE.GE
....E.E.....
C.G..E.C.GEG
.G.EC.G.DG..
E.D..EGED...
...GD..E.CDC

lullaby-9223372036854775807
Sails at Low Tide
E–CDE–G–DEG–G–EC–DGEDC
EGD.E.GCGGC.
...D.C.....D
D.CG..GD..E.
.E..ED..DE.G
G.EC.DG...G.
....C..EDC.E

reel-1
Pilgrims before Dawn
DF–FEG–GGAG–GAG–FEE–DF–FDDD–E–D
D.DA.A.E.......G
.F..E.E..A.G.DG.
...FEG.GG.G.....
..E...GFDED.GA.E
FEE.........G.G.
F..E.FA..D.DEADF
.E..D...F.D.E.D.

reel-9223372036854775807
Swallows over the Moor
D–EFE–FGGA–AGA–AFED–D–EFEFG–E–D
D.EFE.F.G...FG..
.G...GFGGA.F..E.
F..AA..G.....F.A
.E....E...GA..F.
F.D.DD..EF..GA.A
.ED.........E...
...D.FEFEFGG..DD

waltz-1
Moths at Low Tide
E––GDCG––AEDC––EGAC––EGAGEDC––E–DC
E..GDCG.CAA.
..A....E...C
.A.EDD.AGA..
C.C.EC....E.
......CGAG.D
GC.EGAC...DA
.ED...EC.EG.
G.GC..E.DC.E

waltz-9223372036854775807
Herons in the Rain
E––CDDE––CDDE–GAA–E–GAA–G–AG–DGEDC
EDEEC....EGD
.....DECE...
.AGCD.....DD
EG..GGE..CA.
..G....A....
D.AAADGEGA.C
G..G....DCA.
.CC.ACAGCA.A

carillon-1
Embers over the Moor
C–DF–GD–EG–AA–AG–FA–AG–FE––DCDC–DF–GC–ED–CFEDC
CCDA.AECCGEA
A..FGG..EG..
.FAGAFDD..CA
AG.G..AFAGF.
..A.EDC....F
E......AFF..
FE.DCDCG..AD
..E.D...DFG.
CAFD.CFEDC.G

carillon-9223372036854775807
Pilgrims under Snow
EFGG––FGAA––A–GF–EA–GF–EE–DC––FGAA––D–EED–E–DC
EFGGFCCGEG..
...G.D..F.CG
.DF...FG.A.C
A..FEE..A...
ACG...AAGFDF
...FAA.C.A..
EGDC......EE
DAE.CGFGAAFA
G..ED.E.DC..
