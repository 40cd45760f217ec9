{"season":"autumn","number":26,"wave":{"opening":{"oxen":["sila","tora","anouk","pipaluk","elka","dagny","hilda","leif","gudrun","nuka","astrid","ebba","einar","malik","ivalu","tuuli","runa","olaf"]},"packs":[{"join":0,"wolves":2},{"join":6,"wolves":1}],"answer":[{"first":6,"second":10},{"first":0,"second":11}],"swaps":[{"first":6,"second":10},{"first":0,"second":11}]},"reports":[{"held":1,"broken":0,"wolves_turned":1,"wall":30},{"held":1,"broken":0,"wolves_turned":2,"wall":32},{"held":2,"broken":0,"wolves_turned":2,"wall":24},{"held":2,"broken":0,"wolves_turned":2,"wall":22},{"held":2,"broken":0,"wolves_turned":3,"wall":22}],"has_charged":true,"help":"nothing","hints_left":4}
