Sign,Junction,Level,Faces,Arrow,English,French,Route,Symbols
J2-N,Main Lobby,1,north,here,Admitting,Admission,step-free,
J2-N,Main Lobby,1,north,left,Pharmacy,Pharmacie,step-free,
J2-S,Main Lobby,1,south,here,Admitting,Admission,step-free,
J2-S,Main Lobby,1,south,straight ahead,Emergency,Urgence,step-free,
J2-S,Main Lobby,1,south,straight ahead,Green Zone,Zone verte,step-free,Green Zone
J2-S,Main Lobby,1,south,straight ahead,Elevator A · Levels 1 to 3,Ascenseur A · Niveaux 1 à 3,step-free,elevator
J2-S,Main Lobby,1,south,straight ahead,Cafeteria,Cafétéria,step-free,
J2-S,Main Lobby,1,south,right,Pharmacy,Pharmacie,step-free,
J3-E,Atrium,1,east,straight ahead,Emergency,Urgence,step-free,
J3-E,Atrium,1,east,straight ahead,Green Zone,Zone verte,step-free,Green Zone
J3-E,Atrium,1,east,straight ahead,Elevator A · Levels 1 to 3,Ascenseur A · Niveaux 1 à 3,step-free,elevator
J3-E,Atrium,1,east,left,Admitting,Admission,step-free,
"J3-S","Atrium","1","south","straight ahead","Blue Zone","Zone bleue","stairs","Blue Zone; stairs"
J3-S,Atrium,1,south,left,Emergency,Urgence,step-free,
"J3-S","Atrium","1","south","left","Cardiology","Cardiologie","step-free","Blue Zone; wheelchair"
J3-S,Atrium,1,south,left,Green Zone,Zone verte,step-free,Green Zone
J3-S,Atrium,1,south,left,Purple Zone,Zone violette,step-free,Purple Zone
J3-S,Atrium,1,south,right,Cafeteria,Cafétéria,step-free,
J3-W,Atrium,1,west,straight ahead,Cafeteria,Cafétéria,step-free,
J3-W,Atrium,1,west,right,Admitting,Admission,step-free,
J3-W,Atrium,1,west,right,Pharmacy,Pharmacie,step-free,
J5-E,West Crossing,1,east,straight ahead,Emergency,Urgence,step-free,
J5-E,West Crossing,1,east,left,Medical Imaging,Imagerie médicale,step-free,Green Zone
J5-E,West Crossing,1,east,bear right,Laboratory,Laboratoire,step-free,Green Zone
J5-E,West Crossing,1,east,right,Elevator A · Levels 1 to 3,Ascenseur A · Niveaux 1 à 3,step-free,elevator
J5-W,West Crossing,1,west,straight ahead,Admitting,Admission,step-free,
J5-W,West Crossing,1,west,straight ahead,Pharmacy,Pharmacie,step-free,
J5-W,West Crossing,1,west,straight ahead,Cafeteria,Cafétéria,step-free,
J5-W,West Crossing,1,west,left,Elevator A · Levels 1 to 3,Ascenseur A · Niveaux 1 à 3,step-free,elevator
J5-W,West Crossing,1,west,sharp left,Laboratory,Laboratoire,step-free,Green Zone
J5-W,West Crossing,1,west,right,Medical Imaging,Imagerie médicale,step-free,Green Zone
J8-S,West Lobby,1,south,straight ahead,Elevator A · Levels 1 to 3,Ascenseur A · Niveaux 1 à 3,step-free,elevator
J9-E,Triage Hall,1,east,left,Emergency,Urgence,step-free,
J9-W,Triage Hall,1,west,straight ahead,Admitting,Admission,step-free,
J9-W,Triage Hall,1,west,straight ahead,Pharmacy,Pharmacie,step-free,
J9-W,Triage Hall,1,west,straight ahead,Cafeteria,Cafétéria,step-free,
J9-W,Triage Hall,1,west,straight ahead,Green Zone,Zone verte,step-free,Green Zone
J9-W,Triage Hall,1,west,straight ahead,Elevator A · Levels 1 to 3,Ascenseur A · Niveaux 1 à 3,step-free,elevator
J9-W,Triage Hall,1,west,right,Emergency,Urgence,step-free,
J12-E,East Crossing,1,east,straight ahead,Emergency,Urgence,step-free,
J12-E,East Crossing,1,east,straight ahead,Admitting,Admission,step-free,
J12-E,East Crossing,1,east,straight ahead,Pharmacy,Pharmacie,step-free,
J12-E,East Crossing,1,east,straight ahead,Green Zone,Zone verte,step-free,Green Zone
J12-E,East Crossing,1,east,straight ahead,Elevator A · Levels 1 to 3,Ascenseur A · Niveaux 1 à 3,step-free,elevator
J12-E,East Crossing,1,east,sharp left,Cafeteria,Cafétéria,step-free,
"J12-E","East Crossing","1","east","right","Day Surgery","Chirurgie d’un jour","step-free","Blue Zone; wheelchair"
"J12-E","East Crossing","1","east","right","Cardiology","Cardiologie","step-free","Blue Zone; wheelchair"
"J14-S","East Lobby","1","south","straight ahead, by elevator to level 2","Cardiology","Cardiologie","step-free","Blue Zone; wheelchair"
"J14-S","East Lobby","1","south","straight ahead, by elevator to level 2","Day Surgery","Chirurgie d’un jour","step-free","Blue Zone; wheelchair"
J16-E,Gallery,2,east,straight ahead,Cardiology,Cardiologie,step-free,Blue Zone
J16-S,Gallery,2,south,left,Cardiology,Cardiologie,step-free,Blue Zone
J16-S,Gallery,2,south,right,Day Surgery,Chirurgie d’un jour,step-free,Blue Zone
J16-W,Gallery,2,west,straight ahead,Day Surgery,Chirurgie d’un jour,step-free,Blue Zone
J17-N,West Landing,2,north,left,Day Surgery,Chirurgie d’un jour,step-free,Blue Zone
J17-N,West Landing,2,north,right,Cardiology,Cardiologie,step-free,Blue Zone
J17-E,West Landing,2,east,straight ahead,Cardiology,Cardiologie,step-free,Blue Zone
J17-E,West Landing,2,east,right,Elevator A · Levels 1 to 3,Ascenseur A · Niveaux 1 à 3,step-free,elevator
J19-N,East Landing,2,north,straight ahead,Day Surgery,Chirurgie d’un jour,step-free,Blue Zone
J19-N,East Landing,2,north,right,Cardiology,Cardiologie,step-free,Blue Zone
J19-W,East Landing,2,west,left,"Elevator B · Levels 1, 2","Ascenseur B · Niveaux 1, 2",step-free,elevator
J19-W,East Landing,2,west,right,Day Surgery,Chirurgie d’un jour,step-free,Blue Zone
J22-N,Family Lounge,3,north,left,Pediatrics,Pédiatrie,step-free,Purple Zone
J22-N,Family Lounge,3,north,right,Maternity,Maternité,step-free,Purple Zone
