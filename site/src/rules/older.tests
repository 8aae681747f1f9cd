// Markings as earlier versions of the page saved them. They all have to go on opening.

// Calves 1 and 2 are A's, 2 as a twin, and nothing says which was confirmed first.
pub const before_turns = `{"title":"","herd":{},"logbook":{},"decisions":{"mothers":[[2,{"cow":"A","exception":"twins"}],[1,{"cow":"A"}]]}}`

// Calf 1's mother is Sara's S04, and calf 2's is S4, who has no family.
pub const with_two_spellings =
  `{"title":"Old","herd":{"families":[[0,"Sara"]],"cows":{"S04":{"family":0}},"next_id":1},`
    + `"logbook":{},"decisions":{"mothers":[[1,{"cow":"S04","turn":0}],[2,{"cow":"S4","turn":0}]]}}`

// Calf 1 was seen near B and confirmed to A, and nothing says which came first.
pub const before_doubts =
  `{"title":"","herd":{},"decisions":{"mothers":[[1,{"cow":"A","turn":0}]]},"logbook":{"entries":`
    + `[[{"watcher_key":"nils","minute":60,"calf":1,"cow":"B"},`
    + `{"watcher":"Nils","minute":60,"calf":1,"cow":"B","sign":"near","is_struck_out":false}]]}}`

// Calf 1 is Utsi's, and 2 is unseen.
pub const before_records =
  `{"title":"Old","is_example":false,"handed_out":[1,2],"herd":{"families":[[0,"Utsi"]],`
    + `"cows":{"U1":{"family":0,"looks":""}},"next_id":1},"logbook":{"entries":[]},`
    + `"decisions":{"mothers":[[1,{"cow":"U1","turn":0,"overruled":[]}]]},"requests":[]}`

// Nils saw 44 near B at 01:00.
pub const before_corrections = `{"title":"Old","herd":{},"decisions":{},"logbook":{"entries":`
  + `[[{"watcher_key":"nils","minute":60,"calf":44,"cow":"B"},`
  + `{"watcher":"Nils","minute":60,"calf":44,"cow":"B","sign":"near","is_struck_out":false}]]}}`

// Calf 2 was confirmed to S2 and earmarked, and its 22:50 sighting was corrected to Near and then
// to calf 5. That page saved neither a mother's weight nor an earlier wording's sign.
pub const before_weights_and_signs =
  `{"title":"Old","herd":{"families":[[0,"Sara"]],"cows":{"S2":{"family":0,"looks":""}},`
    + `"next_id":1},"logbook":{"entries":[[{"watcher_key":"máret","minute":1360,"calf":2,"cow":"S3"},`
    + `{"watcher":"Máret","minute":1360,"calf":2,"cow":"S3","sign":"near","is_struck_out":false}],`
    + `[{"watcher_key":"máret","minute":1370,"calf":5,"cow":"S2"},`
    + `{"watcher":"Máret","minute":1370,"calf":5,"cow":"S2","sign":"near","is_struck_out":false}]],`
    + `"corrections":[[{"watcher_key":"máret","minute":1370,"calf":5,"cow":"S2"},`
    + `[{"watcher_key":"máret","minute":1370,"calf":2,"cow":"S2"},`
    + `{"watcher_key":"máret","minute":1370,"calf":2,"cow":"S2"}]]]},`
    + `"decisions":{"mothers":[[2,{"cow":"S2","turn":0,`
    + `"overruled":[{"watcher_key":"máret","minute":1360,"calf":2,"cow":"S3"}]}]]},`
    + `"requests":[],"records":[[2,{"earmarked":0}]]}`
