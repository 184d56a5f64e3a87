{"drill":{"name":"Land evacuation","limit":90,"allowed_slips":1,"tap_margin":3,"stations":[{"id":1,"name":"Door L1"},{"id":2,"name":"Door R1"},{"id":3,"name":"Door L2"},{"id":4,"name":"Door R2"}],"complications":[{"id":1,"name":"R1 blocked","script":"There's fire outside door R1."},{"id":2,"name":"L2 slide fails","script":"The slide at L2 hasn't inflated."},{"id":3,"name":"Injured passenger","script":"A passenger in row 28 can't walk."}],"steps":[{"id":1,"station":1,"title":"Order evacuation","is_critical":true,"after":[],"within":6,"condition":"always"},{"id":2,"station":1,"title":"Check outside","is_critical":true,"after":[1],"within":6,"condition":"always"},{"id":3,"station":1,"title":"Open door","is_critical":true,"after":[2],"within":8,"condition":"always"},{"id":4,"station":2,"title":"Shout commands","is_critical":false,"after":[1],"within":4,"condition":"always"},{"id":5,"station":2,"title":"Check outside","is_critical":true,"after":[1],"within":6,"condition":"always"},{"id":6,"station":2,"title":"Open door","is_critical":true,"after":[5],"within":8,"condition":{"unless_called":1}},{"id":7,"station":2,"title":"Call exit blocked","is_critical":true,"after":[],"within":5,"condition":{"if_called":1}},{"id":8,"station":2,"title":"Redirect to L1","is_critical":false,"after":[7],"within":6,"condition":{"if_called":1}},{"id":9,"station":1,"title":"Start dual lane","is_critical":false,"after":[3,8],"within":6,"condition":{"if_called":1}},{"id":10,"station":3,"title":"Shout commands","is_critical":false,"after":[1],"within":4,"condition":"always"},{"id":11,"station":3,"title":"Check outside","is_critical":true,"after":[1],"within":6,"condition":"always"},{"id":12,"station":3,"title":"Open door","is_critical":true,"after":[11],"within":8,"condition":"always"},{"id":13,"station":3,"title":"Inflate by hand","is_critical":true,"after":[12],"within":5,"condition":{"if_called":2}},{"id":14,"station":4,"title":"Shout commands","is_critical":false,"after":[1],"within":4,"condition":"always"},{"id":15,"station":4,"title":"Check outside","is_critical":true,"after":[1],"within":6,"condition":"always"},{"id":16,"station":4,"title":"Open door","is_critical":true,"after":[15],"within":8,"condition":"always"},{"id":17,"station":4,"title":"Call for help","is_critical":false,"after":[],"within":6,"condition":{"if_called":3}},{"id":18,"station":3,"title":"Carry passenger","is_critical":false,"after":[17],"within":12,"condition":{"if_called":3}},{"id":19,"station":2,"title":"Report front clear","is_critical":false,"after":[6,8],"condition":"always"},{"id":20,"station":1,"title":"Check flight deck","is_critical":false,"after":[3],"condition":"always"},{"id":21,"station":4,"title":"Sweep rear cabin","is_critical":true,"after":[16,18],"condition":"always"},{"id":22,"station":4,"title":"Take survival kit","is_critical":false,"after":[16],"condition":"always"},{"id":23,"station":3,"title":"Report rear clear","is_critical":false,"after":[21],"within":6,"condition":"always"},{"id":24,"station":1,"title":"Order crew out","is_critical":true,"after":[19,20,23],"within":6,"condition":"always"}]},"created":"2027-03-01T09:00:00.000252Z","trainees":[[1,"Amara"],[2,"Ben"],[3,"Chloe"],[4,"Dev"]],"notes":[],"stopwatch":"stopped","record":{"marks":[[1,{"done":30}],[4,{"done":50}],[10,{"done":50}],[14,{"done":50}],[2,{"done":70}],[5,{"done":70}],[11,{"done":70}],[15,{"done":70}],[3,{"done":120}],[6,{"done":120}],[12,{"done":120}],[16,{"done":190}],[19,{"done":300}],[20,{"done":300}],[22,{"done":300}],[21,{"done":780}],[23,{"done":810}],[24,{"done":840}]],"calls":[],"rulings":[],"length":900}}
