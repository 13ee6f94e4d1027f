{"halls":[[1,{"name":"Ballroom","rooms":2}]],"events":[[1,{"name":"Gala","client":"Ines","phone":"555-0101"}],[2,{"name":"Expo","client":"","phone":""}],[3,{"name":"Chess","client":"","phone":""}],[4,{"name":"Fair","client":"","phone":""}]],"ladder":{"holds":[[1,{"event":1,"booking":{"space":{"hall":1,"first_room":0,"last_room":0},"dates":{"opens":20878,"days":1,"setup_days":0}},"status":"confirmed","ticket":1,"lane_tickets":[]}],[2,{"event":2,"booking":{"space":{"hall":1,"first_room":0,"last_room":1},"dates":{"opens":20878,"days":1,"setup_days":1}},"status":"bumped","ticket":2,"lane_tickets":[]}],[3,{"event":3,"booking":{"space":{"hall":1,"first_room":1,"last_room":1},"dates":{"opens":20878,"days":1,"setup_days":0}},"status":"tentative","ticket":3,"lane_tickets":[[{"hall":1,"room":1,"day":20878},4]]}],[4,{"event":4,"booking":{"space":{"hall":1,"first_room":1,"last_room":1},"dates":{"opens":20878,"days":1,"setup_days":0}},"status":"tentative","ticket":4,"lane_tickets":[[{"hall":1,"room":1,"day":20878},3]]}]],"next_number":5},"calls":{"last_heard":[[4,{"booking":{"space":{"hall":1,"first_room":1,"last_room":1},"dates":{"opens":20878,"days":1,"setup_days":0}},"standing":{"behind":3}}],[1,{"booking":{"space":{"hall":1,"first_room":0,"last_room":0},"dates":{"opens":20878,"days":1,"setup_days":0}},"standing":"first"}],[2,{"booking":{"space":{"hall":1,"first_room":0,"last_room":1},"dates":{"opens":20878,"days":1,"setup_days":1}},"standing":{"behind":2}}]]}}
