{"beams":[
[1,{"piece":{"mark":"B-117","project":"Sample: market hall roof","section":"IPE 600","length":9000},"joints":[[1,
  {"setup":{"detail":"end_plate","distance":0,"plates":{"first":12.0,"second":20.0}},"attempts":[
    {"weld":{"extent":"whole","procedure":"wps_101","welder":"reyes","day":"2026-12-07","position":"flat","passes":[{"current":255,"voltage":27.0,"speed":340},{"current":262,"voltage":27.5,"speed":330},{"current":258,"voltage":27.0,"speed":335}]},"inspection":{"inspector":"Ines Carvalho","day":"2026-12-08","method":"magnetic","verdict":"accepted","note":""}}]}],[2,
  {"setup":{"detail":"cover_plate","distance":3600,"plates":{"first":19.0,"second":15.0}},"attempts":[
    {"weld":{"extent":"whole","procedure":"wps_401","welder":"tanaka","day":"2026-12-07","position":"flat","passes":[{"current":560,"voltage":31.0,"speed":480}]},"inspection":{"inspector":"Ines Carvalho","day":"2026-12-08","method":"visual","verdict":"accepted","note":""}}]}],[3,
  {"setup":{"detail":"shear_tab","distance":6200,"plates":{"first":12.0,"second":10.0}},"attempts":[
    {"weld":{"extent":"whole","procedure":"wps_201","welder":"novak","day":"2026-12-08","position":"horizontal","passes":[{"current":230,"voltage":25.0,"speed":400},{"current":235,"voltage":25.5,"speed":390}]},"inspection":{"inspector":"Ines Carvalho","day":"2026-12-08","method":"visual","verdict":{"rejected":"undercut"},"note":"1.5 mm deep along the top toe."}},
    {"weld":{"extent":"local","procedure":"wps_201","welder":"novak","day":"2026-12-09","position":"horizontal","passes":[{"current":205,"voltage":24.0,"speed":380}]},"inspection":{"inspector":"Ines Carvalho","day":"2026-12-10","method":"visual","verdict":"accepted","note":""}}]}],[4,
  {"setup":{"detail":"end_plate","distance":9000,"plates":{"first":12.0,"second":20.0}},"attempts":[
    {"weld":{"extent":"whole","procedure":"wps_101","welder":"okafor","day":"2026-12-09","position":"flat","passes":[{"current":250,"voltage":26.5,"speed":330},{"current":260,"voltage":27.0,"speed":325},{"current":260,"voltage":27.0,"speed":340}]},"inspection":{"inspector":"Ines Carvalho","day":"2026-12-10","method":"magnetic","verdict":"accepted","note":""}}]}]],"release":{"inspector":"Ines Carvalho","day":"2026-12-11"},"next_number":5}],
[2,{"piece":{"mark":"G-204","project":"Sample: harbor footbridge","section":"Plate girder 900 × 300","length":12000},"joints":[[1,
  {"setup":{"detail":"end_plate","distance":0,"plates":{"first":14.0,"second":25.0}},"attempts":[
    {"weld":{"extent":"whole","procedure":"wps_101","welder":"okafor","day":"2026-12-14","position":"horizontal","passes":[{"current":260,"voltage":27.0,"speed":330},{"current":268,"voltage":27.5,"speed":320},{"current":255,"voltage":27.0,"speed":345}]},"inspection":{"inspector":"Ines Carvalho","day":"2026-12-15","method":"magnetic","verdict":"accepted","note":""}}]}],[2,
  {"setup":{"detail":"stiffener","distance":2200,"plates":{"first":14.0,"second":12.0}},"attempts":[
    {"weld":{"extent":"whole","procedure":"wps_101","welder":"reyes","day":"2027-01-05","position":"horizontal","passes":[{"current":250,"voltage":26.5,"speed":340},{"current":258,"voltage":27.0,"speed":330},{"current":195,"voltage":24.0,"speed":260}]}}]}],[3,
  {"setup":{"detail":"flange_splice","distance":4300,"plates":{"first":25.0,"second":30.0}},"attempts":[
    {"weld":{"extent":"whole","procedure":"wps_103","welder":"reyes","day":"2026-12-16","position":"flat","passes":[{"current":270,"voltage":28.0,"speed":320},{"current":295,"voltage":29.5,"speed":290},{"current":330,"voltage":31.5,"speed":230},{"current":300,"voltage":30.0,"speed":280},{"current":290,"voltage":29.0,"speed":300},{"current":285,"voltage":29.0,"speed":310}]}},
    {"weld":{"extent":"whole","procedure":"wps_103","welder":"okafor","day":"2026-12-18","position":"flat","passes":[{"current":268,"voltage":28.0,"speed":325},{"current":290,"voltage":29.0,"speed":300},{"current":300,"voltage":29.5,"speed":290},{"current":298,"voltage":29.5,"speed":295},{"current":285,"voltage":29.0,"speed":305},{"current":282,"voltage":28.5,"speed":310}]},"inspection":{"inspector":"Ines Carvalho","day":"2026-12-21","method":"ultrasonic","verdict":{"rejected":"lack_of_fusion"},"note":"40 mm long, 9 mm deep, by the north edge."}},
    {"weld":{"extent":"local","procedure":"wps_103","welder":"okafor","day":"2027-01-06","position":"flat","passes":[{"current":280,"voltage":28.5,"speed":300},{"current":285,"voltage":29.0,"speed":310}]}}]}],[4,
  {"setup":{"detail":"web_splice","distance":6000,"plates":{"first":14.0,"second":14.0}},"attempts":[
    {"weld":{"extent":"whole","procedure":"wps_102","welder":"lindqvist","day":"2026-12-15","position":"vertical","passes":[{"current":180,"voltage":23.0,"speed":170},{"current":195,"voltage":24.0,"speed":165},{"current":190,"voltage":24.0,"speed":180}]}}]}],[5,
  {"setup":{"detail":"lifting_lug","distance":7900,"plates":{"first":30.0,"second":20.0}},"attempts":[
    {"weld":{"extent":"whole","procedure":"wps_301","welder":"okafor","day":"2027-01-04","position":"horizontal","passes":[{"current":135,"voltage":22.5,"speed":130},{"current":150,"voltage":23.0,"speed":140},{"current":150,"voltage":23.5,"speed":145}]},"inspection":{"inspector":"Ines Carvalho","day":"2027-01-05","method":"magnetic","verdict":"accepted","note":""}}]}],[6,
  {"setup":{"detail":"stiffener","distance":9800,"plates":{"first":14.0,"second":12.0}},"attempts":[
    {"weld":{"extent":"whole","procedure":"wps_101","welder":"reyes","day":"2027-01-05","position":"horizontal","passes":[{"current":252,"voltage":26.5,"speed":335},{"current":256,"voltage":27.0,"speed":330}]},"inspection":{"inspector":"Ines Carvalho","day":"2027-01-06","method":"visual","verdict":"accepted","note":""}}]}],[7,
  {"setup":{"detail":"end_plate","distance":12000,"plates":{"first":14.0,"second":25.0}},"attempts":[]}]],"next_number":8}]],"next_id":3}
