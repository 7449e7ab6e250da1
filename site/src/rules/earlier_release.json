{"piece":{"mark":"P-1","project":"","section":"","length":8000},"joints":[[1,{
"setup":{"detail":"stiffener","distance":4000,"plates":{"first":14.0,"second":12.0},"plan":{"methods":["visual"],"wait":0}},
"attempts":[
{"stet_version":2,"weld":{"extent":"whole","procedure":"wps_101","welder":"okafor","day":"2027-02-01","position":"flat","passes":[{"current":250,"voltage":28.0,"speed":300}]},
"inspections":[{"inspector":"Mei Lin","day":"2027-02-02","method":"magnetic","verdict":{"rejected":"crack"},"note":""}]},
{"stet_version":2,"weld":{"extent":"local","procedure":"wps_101","welder":"okafor","day":"2027-02-03","position":"flat","passes":[{"current":250,"voltage":28.0,"speed":300}]},
"inspections":[{"inspector":"Mei Lin","day":"2027-02-04","method":"magnetic","verdict":"accepted","note":""},{"inspector":"Mei Lin","day":"2027-02-05","method":"visual","verdict":{"rejected":"crack"},"note":""}]},
{"stet_version":2,"weld":{"extent":"whole","procedure":"wps_101","welder":"okafor","day":"2027-02-06","position":"flat","passes":[{"current":250,"voltage":28.0,"speed":300}]},
"inspections":[{"inspector":"Mei Lin","day":"2027-02-07","method":"visual","verdict":"accepted","note":""}]}
]}]],"release":{"inspector":"Mei Lin","day":"2027-03-01"},"next_number":2}
