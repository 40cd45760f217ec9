{"season":"autumn","number":26,"wave":{"opening":{"oxen":["gudrun","tora","anouk","pipaluk","elka","dagny","hilda","tuuli","olaf","nuka","leif","runa","astrid","ebba","sila","einar","malik","ivalu"]},"packs":[{"join":10,"wolves":1},{"join":11,"wolves":1}],"answer":[{"first":0,"second":8},{"first":7,"second":10}],"swaps":[]},"reports":[{"held":1,"broken":0,"wolves_turned":1,"wall":30},{"held":1,"broken":0,"wolves_turned":2,"wall":32},{"held":2,"broken":0,"wolves_turned":2,"wall":24}],"has_charged":false,"help":"nothing","hints_left":4}
