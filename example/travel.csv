from,to,minutes
Lincoln High,LH1-am,6
LH1-pm,Lincoln High,6
Lincoln High,LH2-am,5
LH2-pm,Lincoln High,5
Lincoln High,LH3-am,10
LH3-pm,Lincoln High,10
Lincoln High,LH4-am,7
LH4-pm,Lincoln High,7
Lincoln High,CE1-am,11
CE1-pm,Lincoln High,11
Lincoln High,CE2-am,16
CE2-pm,Lincoln High,16
Lincoln High,DM1-am,19
DM1-pm,Lincoln High,19
Lincoln High,DM2-am,14
DM2-pm,Lincoln High,14
Lincoln High,DM3-am,20
DM3-pm,Lincoln High,20
Lincoln High,ME1-am,12
ME1-pm,Lincoln High,12
Lincoln High,ME2-am,5
ME2-pm,Lincoln High,5
Lincoln High,WE1-am,9
WE1-pm,Lincoln High,9
Lincoln High,WE2-am,12
WE2-pm,Lincoln High,12
Lincoln High,VH1-am,8
VH1-pm,Lincoln High,8
Lincoln High,VH2-am,15
VH2-pm,Lincoln High,15
Lincoln High,VH3-am,13
VH3-pm,Lincoln High,13
Cedar Elementary,LH1-am,20
LH1-pm,Cedar Elementary,20
Cedar Elementary,LH2-am,19
LH2-pm,Cedar Elementary,19
Cedar Elementary,LH3-am,20
LH3-pm,Cedar Elementary,20
Cedar Elementary,LH4-am,20
LH4-pm,Cedar Elementary,20
Cedar Elementary,CE1-am,11
CE1-pm,Cedar Elementary,11
Cedar Elementary,CE2-am,5
CE2-pm,Cedar Elementary,5
Cedar Elementary,DM1-am,6
DM1-pm,Cedar Elementary,6
Cedar Elementary,DM2-am,6
DM2-pm,Cedar Elementary,6
Cedar Elementary,DM3-am,9
DM3-pm,Cedar Elementary,9
Cedar Elementary,ME1-am,11
ME1-pm,Cedar Elementary,11
Cedar Elementary,ME2-am,15
ME2-pm,Cedar Elementary,15
Cedar Elementary,WE1-am,19
WE1-pm,Cedar Elementary,19
Cedar Elementary,WE2-am,23
WE2-pm,Cedar Elementary,23
Cedar Elementary,VH1-am,14
VH1-pm,Cedar Elementary,14
Cedar Elementary,VH2-am,5
VH2-pm,Cedar Elementary,5
Cedar Elementary,VH3-am,16
VH3-pm,Cedar Elementary,16
Douglass Middle,LH1-am,22
LH1-pm,Douglass Middle,22
Douglass Middle,LH2-am,21
LH2-pm,Douglass Middle,21
Douglass Middle,LH3-am,22
LH3-pm,Douglass Middle,22
Douglass Middle,LH4-am,23
LH4-pm,Douglass Middle,23
Douglass Middle,CE1-am,14
CE1-pm,Douglass Middle,14
Douglass Middle,CE2-am,9
CE2-pm,Douglass Middle,9
Douglass Middle,DM1-am,9
DM1-pm,Douglass Middle,9
Douglass Middle,DM2-am,9
DM2-pm,Douglass Middle,9
Douglass Middle,DM3-am,6
DM3-pm,Douglass Middle,6
Douglass Middle,ME1-am,12
ME1-pm,Douglass Middle,12
Douglass Middle,ME2-am,17
ME2-pm,Douglass Middle,17
Douglass Middle,WE1-am,22
WE1-pm,Douglass Middle,22
Douglass Middle,WE2-am,26
WE2-pm,Douglass Middle,26
Douglass Middle,VH1-am,17
VH1-pm,Douglass Middle,17
Douglass Middle,VH2-am,9
VH2-pm,Douglass Middle,9
Douglass Middle,VH3-am,19
VH3-pm,Douglass Middle,19
Maple Elementary,LH1-am,15
LH1-pm,Maple Elementary,15
Maple Elementary,LH2-am,14
LH2-pm,Maple Elementary,14
Maple Elementary,LH3-am,13
LH3-pm,Maple Elementary,13
Maple Elementary,LH4-am,16
LH4-pm,Maple Elementary,16
Maple Elementary,CE1-am,12
CE1-pm,Maple Elementary,12
Maple Elementary,CE2-am,12
CE2-pm,Maple Elementary,12
Maple Elementary,DM1-am,14
DM1-pm,Maple Elementary,14
Maple Elementary,DM2-am,8
DM2-pm,Maple Elementary,8
Maple Elementary,DM3-am,11
DM3-pm,Maple Elementary,11
Maple Elementary,ME1-am,4
ME1-pm,Maple Elementary,4
Maple Elementary,ME2-am,11
ME2-pm,Maple Elementary,11
Maple Elementary,WE1-am,17
WE1-pm,Maple Elementary,17
Maple Elementary,WE2-am,20
WE2-pm,Maple Elementary,20
Maple Elementary,VH1-am,13
VH1-pm,Maple Elementary,13
Maple Elementary,VH2-am,11
VH2-pm,Maple Elementary,11
Maple Elementary,VH3-am,17
VH3-pm,Maple Elementary,17
Willow Elementary,LH1-am,9
LH1-pm,Willow Elementary,9
Willow Elementary,LH2-am,9
LH2-pm,Willow Elementary,9
Willow Elementary,LH3-am,14
LH3-pm,Willow Elementary,14
Willow Elementary,LH4-am,10
LH4-pm,Willow Elementary,10
Willow Elementary,CE1-am,7
CE1-pm,Willow Elementary,7
Willow Elementary,CE2-am,14
CE2-pm,Willow Elementary,14
Willow Elementary,DM1-am,16
DM1-pm,Willow Elementary,16
Willow Elementary,DM2-am,12
DM2-pm,Willow Elementary,12
Willow Elementary,DM3-am,19
DM3-pm,Willow Elementary,19
Willow Elementary,ME1-am,12
ME1-pm,Willow Elementary,12
Willow Elementary,ME2-am,6
ME2-pm,Willow Elementary,6
Willow Elementary,WE1-am,7
WE1-pm,Willow Elementary,7
Willow Elementary,WE2-am,11
WE2-pm,Willow Elementary,11
Willow Elementary,VH1-am,4
VH1-pm,Willow Elementary,4
Willow Elementary,VH2-am,13
VH2-pm,Willow Elementary,13
Willow Elementary,VH3-am,9
VH3-pm,Willow Elementary,9
Valley High,LH1-am,16
LH1-pm,Valley High,16
Valley High,LH2-am,15
LH2-pm,Valley High,15
Valley High,LH3-am,20
LH3-pm,Valley High,20
Valley High,LH4-am,16
LH4-pm,Valley High,16
Valley High,CE1-am,6
CE1-pm,Valley High,6
Valley High,CE2-am,10
CE2-pm,Valley High,10
Valley High,DM1-am,12
DM1-pm,Valley High,12
Valley High,DM2-am,11
DM2-pm,Valley High,11
Valley High,DM3-am,18
DM3-pm,Valley High,18
Valley High,ME1-am,15
ME1-pm,Valley High,15
Valley High,ME2-am,11
ME2-pm,Valley High,11
Valley High,WE1-am,11
WE1-pm,Valley High,11
Valley High,WE2-am,15
WE2-pm,Valley High,15
Valley High,VH1-am,8
VH1-pm,Valley High,8
Valley High,VH2-am,10
VH2-pm,Valley High,10
Valley High,VH3-am,6
VH3-pm,Valley High,6
