{"season":"autumn","number":92,"wave":{"opening":{"oxen":["ivalu","malik","astrid","runa","tora","olaf","pipaluk","gudrun","einar","nuka","sila","leif","ebba","anouk","tuuli","hilda","dagny","elka"]},"packs":[{"join":7,"wolves":1}],"answer":[{"first":0,"second":7},{"first":8,"second":9}],"swaps":[]},"reports":[],"has_charged":false,"help":"nothing","hints_left":4}