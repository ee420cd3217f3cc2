route,school,period,minutes
LH1-am,Lincoln High,morning,25
LH1-pm,Lincoln High,afternoon,28
LH2-am,Lincoln High,morning,26
LH2-pm,Lincoln High,afternoon,27
LH3-am,Lincoln High,morning,30
LH3-pm,Lincoln High,afternoon,36
LH4-am,Lincoln High,morning,25
LH4-pm,Lincoln High,afternoon,31
CE1-am,Cedar Elementary,morning,31
CE1-pm,Cedar Elementary,afternoon,37
CE2-am,Cedar Elementary,morning,27
CE2-pm,Cedar Elementary,afternoon,29
DM1-am,Douglass Middle,morning,31
DM1-pm,Douglass Middle,afternoon,31
DM2-am,Douglass Middle,morning,31
DM2-pm,Douglass Middle,afternoon,37
DM3-am,Douglass Middle,morning,35
DM3-pm,Douglass Middle,afternoon,39
ME1-am,Maple Elementary,morning,22
ME1-pm,Maple Elementary,afternoon,26
ME2-am,Maple Elementary,morning,23
ME2-pm,Maple Elementary,afternoon,24
WE1-am,Willow Elementary,morning,23
WE1-pm,Willow Elementary,afternoon,26
WE2-am,Willow Elementary,morning,26
WE2-pm,Willow Elementary,afternoon,27
VH1-am,Valley High,morning,32
VH1-pm,Valley High,afternoon,32
VH2-am,Valley High,morning,39
VH2-pm,Valley High,afternoon,39
VH3-am,Valley High,morning,34
VH3-pm,Valley High,afternoon,39
