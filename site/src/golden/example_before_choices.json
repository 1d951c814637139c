{"name":"Hôpital Rivière-Claire Hospital","is_french_first":false,"most_lines":9,"zone_wordings":[],"junctions":[[1,{"name":"Main Entrance","level":1,"point":{"east":0,"north":-5},"entrance":"south"}],[2,{"name":"Main Lobby","level":1,"point":{"east":0,"north":15}}],[3,{"name":"Atrium","level":1,"point":{"east":0,"north":40}}],[4,{"name":"Dispensary","level":1,"point":{"east":25,"north":15}}],[5,{"name":"West Crossing","level":1,"point":{"east":-30,"north":40},"zone":"green"}],[6,{"name":"Scan Suite","level":1,"point":{"east":-30,"north":20},"zone":"green"}],[7,{"name":"Blood Draw","level":1,"point":{"east":-55,"north":65},"zone":"green"}],[8,{"name":"West Lobby","level":1,"point":{"east":-30,"north":65},"stop":{"elevator":"a","doors":"north"}}],[9,{"name":"Triage Hall","level":1,"point":{"east":-60,"north":40}}],[10,{"name":"Triage","level":1,"point":{"east":-60,"north":15}}],[11,{"name":"West Entrance","level":1,"point":{"east":-85,"north":40},"entrance":"west"}],[12,{"name":"East Crossing","level":1,"point":{"east":35,"north":40}}],[13,{"name":"Garden Court","level":1,"point":{"east":55,"north":20}}],[14,{"name":"East Lobby","level":1,"point":{"east":35,"north":65},"stop":{"elevator":"b","doors":"north"}}],[15,{"name":"Parkade Entrance","level":1,"point":{"east":65,"north":40},"entrance":"east"}],[16,{"name":"Gallery","level":2,"point":{"east":0,"north":65}}],[17,{"name":"West Landing","level":2,"point":{"east":-30,"north":65},"stop":{"elevator":"a","doors":"north"}}],[18,{"name":"Heart Wing","level":2,"point":{"east":-60,"north":65},"zone":"blue"}],[19,{"name":"East Landing","level":2,"point":{"east":35,"north":65},"stop":{"elevator":"b","doors":"north"}}],[20,{"name":"Surgical Wing","level":2,"point":{"east":35,"north":40},"zone":"blue"}],[21,{"name":"Top Landing","level":3,"point":{"east":-30,"north":65},"stop":{"elevator":"a","doors":"north"}}],[22,{"name":"Family Lounge","level":3,"point":{"east":-30,"north":40},"zone":"purple"}],[23,{"name":"Birthing Wing","level":3,"point":{"east":-60,"north":40},"zone":"purple"}],[24,{"name":"Playroom","level":3,"point":{"east":0,"north":40},"zone":"purple"}]],"corridors":[{"from":1,"to":2,"has_stairs":false},{"from":2,"to":3,"has_stairs":false},{"from":11,"to":9,"has_stairs":false},{"from":9,"to":5,"has_stairs":false},{"from":5,"to":3,"has_stairs":false},{"from":3,"to":12,"has_stairs":false},{"from":12,"to":15,"has_stairs":false},{"from":2,"to":4,"has_stairs":false},{"from":9,"to":10,"has_stairs":false},{"from":6,"to":5,"has_stairs":false},{"from":5,"to":8,"has_stairs":false},{"from":5,"to":7,"has_stairs":false},{"from":13,"to":12,"has_stairs":false},{"from":12,"to":14,"has_stairs":false},{"from":18,"to":17,"has_stairs":false},{"from":17,"to":16,"has_stairs":false},{"from":16,"to":19,"has_stairs":false},{"from":19,"to":20,"has_stairs":false},{"from":21,"to":22,"has_stairs":false},{"from":22,"to":23,"has_stairs":false},{"from":22,"to":24,"has_stairs":false},{"from":3,"to":16,"has_stairs":true}],"destinations":[[1,{"wording":{"english":"Emergency","french":"Urgence"},"junction":10,"is_emergency":true}],[2,{"wording":{"english":"Admitting","french":"Admission"},"junction":2,"is_emergency":false}],[3,{"wording":{"english":"Pharmacy","french":"Pharmacie"},"junction":4,"is_emergency":false}],[4,{"wording":{"english":"Medical Imaging","french":"Imagerie médicale"},"junction":6,"is_emergency":false}],[5,{"wording":{"english":"Laboratory","french":"Laboratoire"},"junction":7,"is_emergency":false}],[6,{"wording":{"english":"Cafeteria","french":"Cafétéria"},"junction":13,"is_emergency":false}],[7,{"wording":{"english":"Cardiology","french":"Cardiologie"},"junction":18,"is_emergency":false}],[8,{"wording":{"english":"Day Surgery","french":"Chirurgie d’un jour"},"junction":20,"is_emergency":false}],[9,{"wording":{"english":"Maternity","french":"Maternité"},"junction":23,"is_emergency":false}],[10,{"wording":{"english":"Pediatrics","french":"Pédiatrie"},"junction":24,"is_emergency":false}]],"signs":[[{"junction":2,"side":"south"},[{"subject":{"destination":2},"is_step_free":false},{"subject":{"destination":1},"is_step_free":false},{"subject":{"zone":"green"},"is_step_free":false},{"subject":{"elevator":"a"},"is_step_free":false},{"subject":{"destination":6},"is_step_free":false},{"subject":{"destination":3},"is_step_free":false}]],[{"junction":2,"side":"north"},[{"subject":{"destination":2},"is_step_free":false},{"subject":{"destination":3},"is_step_free":false}]],[{"junction":3,"side":"south"},[{"subject":{"zone":"blue"},"is_step_free":false},{"subject":{"destination":1},"is_step_free":false},{"subject":{"destination":7},"is_step_free":true},{"subject":{"zone":"green"},"is_step_free":false},{"subject":{"zone":"purple"},"is_step_free":false},{"subject":{"destination":6},"is_step_free":false}]],[{"junction":3,"side":"west"},[{"subject":{"destination":6},"is_step_free":false},{"subject":{"destination":2},"is_step_free":false},{"subject":{"destination":3},"is_step_free":false}]],[{"junction":3,"side":"east"},[{"subject":{"destination":1},"is_step_free":false},{"subject":{"zone":"green"},"is_step_free":false},{"subject":{"elevator":"a"},"is_step_free":false},{"subject":{"destination":2},"is_step_free":false}]],[{"junction":5,"side":"east"},[{"subject":{"destination":1},"is_step_free":false},{"subject":{"destination":4},"is_step_free":false},{"subject":{"destination":5},"is_step_free":false},{"subject":{"elevator":"a"},"is_step_free":false}]],[{"junction":5,"side":"west"},[{"subject":{"destination":2},"is_step_free":false},{"subject":{"destination":3},"is_step_free":false},{"subject":{"destination":6},"is_step_free":false},{"subject":{"destination":4},"is_step_free":false},{"subject":{"destination":5},"is_step_free":false},{"subject":{"elevator":"a"},"is_step_free":false}]],[{"junction":8,"side":"south"},[{"subject":{"elevator":"a"},"is_step_free":false}]],[{"junction":9,"side":"west"},[{"subject":{"destination":1},"is_step_free":false},{"subject":{"destination":2},"is_step_free":false},{"subject":{"destination":3},"is_step_free":false},{"subject":{"destination":6},"is_step_free":false},{"subject":{"zone":"green"},"is_step_free":false},{"subject":{"elevator":"a"},"is_step_free":false}]],[{"junction":9,"side":"east"},[{"subject":{"destination":1},"is_step_free":false}]],[{"junction":12,"side":"east"},[{"subject":{"destination":1},"is_step_free":false},{"subject":{"destination":2},"is_step_free":false},{"subject":{"destination":3},"is_step_free":false},{"subject":{"zone":"green"},"is_step_free":false},{"subject":{"elevator":"a"},"is_step_free":false},{"subject":{"destination":6},"is_step_free":false},{"subject":{"destination":8},"is_step_free":true},{"subject":{"destination":7},"is_step_free":true}]],[{"junction":14,"side":"south"},[{"subject":{"destination":7},"is_step_free":true},{"subject":{"destination":8},"is_step_free":true}]],[{"junction":16,"side":"south"},[{"subject":{"destination":7},"is_step_free":false},{"subject":{"destination":8},"is_step_free":false}]],[{"junction":16,"side":"west"},[{"subject":{"destination":8},"is_step_free":false}]],[{"junction":16,"side":"east"},[{"subject":{"destination":7},"is_step_free":false}]],[{"junction":17,"side":"north"},[{"subject":{"destination":7},"is_step_free":false},{"subject":{"destination":8},"is_step_free":false}]],[{"junction":17,"side":"east"},[{"subject":{"destination":7},"is_step_free":false},{"subject":{"elevator":"a"},"is_step_free":false}]],[{"junction":19,"side":"north"},[{"subject":{"destination":8},"is_step_free":false},{"subject":{"destination":7},"is_step_free":false}]],[{"junction":19,"side":"west"},[{"subject":{"destination":8},"is_step_free":false},{"subject":{"elevator":"b"},"is_step_free":false}]],[{"junction":22,"side":"north"},[{"subject":{"destination":9},"is_step_free":false},{"subject":{"destination":10},"is_step_free":false}]]],"keep_marks":[]}
