{"season":"autumn","number":26,"wave":{"opening":{"oxen":["hilda","einar","anouk","pipaluk","elka","dagny","ivalu","tuuli","olaf","nuka","tora","malik","leif","runa","gudrun","astrid","ebba","sila"]},"packs":[{"join":10,"wolves":1},{"join":11,"wolves":1}],"answer":[{"first":0,"second":6},{"first":1,"second":10}],"swaps":[]},"reports":[{"held":1,"broken":0,"wolves_turned":1,"wall":30},{"held":1,"broken":0,"wolves_turned":2,"wall":32},{"held":0,"broken":2,"wolves_turned":0,"wall":18}],"has_charged":true,"help":"words","hints_left":3}
