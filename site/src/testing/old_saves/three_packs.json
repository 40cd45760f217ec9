{"season":"polar","number":3,"wave":{"opening":{"oxen":["hilda","tuuli","nuka","gudrun","malik","elka","astrid","dagny","einar","leif","anouk","ebba","runa","ivalu","tora","olaf","pipaluk","sila"]},"packs":[{"join":0,"wolves":2},{"join":8,"wolves":1},{"join":9,"wolves":2}],"answer":[{"first":3,"second":7},{"first":1,"second":11}],"swaps":[]},"reports":[{"held":1,"broken":0,"wolves_turned":1,"wall":28},{"held":1,"broken":0,"wolves_turned":2,"wall":29},{"held":2,"broken":0,"wolves_turned":2,"wall":21},{"held":2,"broken":0,"wolves_turned":3,"wall":24},{"held":2,"broken":0,"wolves_turned":2,"wall":17},{"held":3,"broken":0,"wolves_turned":3,"wall":19},{"held":3,"broken":0,"wolves_turned":3,"wall":17}],"has_charged":false,"help":"nothing","hints_left":3}