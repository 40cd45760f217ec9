{"season":"autumn","number":26,"wave":{"opening":{"oxen":["hilda","einar","anouk","gudrun","elka","dagny","ivalu","tuuli","ebba","pipaluk","astrid","sila","nuka","olaf","tora","malik","leif","runa"]},"packs":[{"join":7,"wolves":1}],"answer":[{"first":3,"second":7},{"first":8,"second":10}],"swaps":[]},"reports":[],"has_charged":false,"help":"nothing","hints_left":4}