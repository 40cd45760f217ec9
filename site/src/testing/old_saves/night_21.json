{"season":"autumn","number":21,"wave":{"opening":{"oxen":["runa","olaf","tora","leif","einar","nuka","sila","anouk","gudrun","elka","ebba","pipaluk","hilda","tuuli","ivalu","dagny","astrid","malik"]},"packs":[{"join":5,"wolves":1}],"answer":[{"first":0,"second":3},{"first":3,"second":6}],"swaps":[]},"reports":[],"has_charged":false,"help":"nothing","hints_left":4}