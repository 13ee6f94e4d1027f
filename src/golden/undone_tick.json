{"halls":[[1,{"name":"Ballroom","rooms":3}],[2,{"name":"Exhibit Hall","rooms":2}],[3,{"name":"Theater","rooms":1}]],"events":[[1,{"name":"Hospital Gala","client":"Ines Duarte","phone":"555-0101"}],[2,{"name":"Dental Congress","client":"Tom Okafor","phone":"555-0102"}],[3,{"name":"Chess Open","client":"Mira Levin","phone":"555-0103"}],[4,{"name":"Park Wedding","client":"Jo Park","phone":"555-0104"}],[5,{"name":"Boat Show","client":"Sam Reyes","phone":"555-0105"}],[6,{"name":"Job Fair","client":"Ada Novak","phone":"555-0106"}],[7,{"name":"Jazz Nights","client":"Lee Amari","phone":"555-0107"}]],"ladder":{"holds":[[1,{"event":1,"booking":{"space":{"hall":1,"first_room":0,"last_room":0},"dates":{"opens":20826,"days":2,"setup_days":1}},"status":"tentative","ticket":1,"lane_tickets":[]}],[2,{"event":2,"booking":{"space":{"hall":1,"first_room":0,"last_room":2},"dates":{"opens":20827,"days":3,"setup_days":1}},"status":"tentative","ticket":2,"lane_tickets":[]}],[3,{"event":3,"booking":{"space":{"hall":1,"first_room":2,"last_room":2},"dates":{"opens":20828,"days":3,"setup_days":0}},"status":"tentative","ticket":3,"lane_tickets":[]}],[4,{"event":4,"booking":{"space":{"hall":1,"first_room":1,"last_room":2},"dates":{"opens":20828,"days":2,"setup_days":0}},"status":"tentative","ticket":4,"lane_tickets":[]}],[5,{"event":5,"booking":{"space":{"hall":2,"first_room":0,"last_room":1},"dates":{"opens":20832,"days":3,"setup_days":2}},"status":"confirmed","ticket":5,"lane_tickets":[]}],[6,{"event":2,"booking":{"space":{"hall":2,"first_room":0,"last_room":0},"dates":{"opens":20827,"days":3,"setup_days":1}},"status":"tentative","ticket":6,"lane_tickets":[]}],[7,{"event":6,"booking":{"space":{"hall":2,"first_room":0,"last_room":1},"dates":{"opens":20826,"days":2,"setup_days":0}},"status":"tentative","ticket":7,"lane_tickets":[]}],[8,{"event":7,"booking":{"space":{"hall":3,"first_room":0,"last_room":0},"dates":{"opens":20831,"days":3,"setup_days":1}},"status":"tentative","ticket":9,"lane_tickets":[[{"hall":3,"room":0,"day":20830},8],[{"hall":3,"room":0,"day":20831},8],[{"hall":3,"room":0,"day":20832},8]]}]],"next_number":10,"challenges":[]},"calls":{"last_heard":[[8,{"booking":{"space":{"hall":3,"first_room":0,"last_room":0},"dates":{"opens":20830,"days":3,"setup_days":1}},"standing":"first","is_released":false,"is_cleared":false}]],"releases":[],"warnings":[],"doubts":[{"id":8,"place":{"booking":{"space":{"hall":3,"first_room":0,"last_room":0},"dates":{"opens":20830,"days":3,"setup_days":1}},"standing":"first","is_released":false,"is_cleared":false}},{"id":8,"place":{"booking":{"space":{"hall":3,"first_room":0,"last_room":0},"dates":{"opens":20831,"days":3,"setup_days":1}},"standing":"first","is_released":false,"is_cleared":false}}]}}
