Stop,06:50 on,06:50 off,06:50 head count,07:10 on,07:10 off,07:10 head count,07:30 on,07:30 off,07:30 head count,07:50 on,07:50 off,07:50 head count,08:10 on,08:10 off,08:10 head count,08:30 on,08:30 off,08:30 head count
Heron Park,12,,,17,,,26,,,35,,,26,,,21,,
Millbrook,10,1,,17,0,,21,0,,33,1,,24,0,,16,1,
Orchard Row,13,2,,21,0,,27,3,,36,1,,32,0,,19,0,
Foundry,9,3,,12,4,,23,4,,30,6,126,23,7,,15,5,
University,7,4,,14,18,,20,13,99,23,22,,18,14,,13,6,
Market Hall,8,9,,11,7,,17,14,,24,15,,20,17,,14,16,
Central,8,21,,12,22,,21,38,,24,53,,18,45,,15,34,
Old Quay,3,11,,5,17,,6,27,,8,40,,,37,,5,22,
Ferry Pier,2,13,,3,26,,4,42,,6,41,,5,32,,3,23,
Lighthouse,,11,,,18,,,23,,,35,,,21,,,14,
