{"list": {"pile": "everything", "page": {"rows": [{"id": "06649d9612bf30fce6c1b8bc7b1af88f", "line": "Green", "color": "green", "destination": "A", "date": "2027-01-04", "departure": "17:00:00", "counter": "Ann", "status": "accepted", "loads": [6, 4, 0], "repair": {"stop": 0, "missed_ons": 0, "missed_offs": 0}}, {"id": "06649d96134bd034ec94db06689a5529", "line": "Green", "color": "green", "destination": "C", "date": "2027-01-04", "departure": "10:00:00", "counter": "Ann", "status": "withdrawn", "loads": [2, -3, 0], "repair": {"stop": 1, "missed_ons": 3, "missed_offs": 3}}, {"id": "06649d9613152046e71639918c5143bb", "line": "Green", "color": "green", "destination": "C", "date": "2027-01-04", "departure": "09:00:00", "counter": "Ann", "status": "returned", "loads": [2, -3, 0], "repair": {"stop": 1, "missed_ons": 3, "missed_offs": 3}}, {"id": "06649d961305805ed25145e4f935f144", "line": "Green", "color": "green", "destination": "C", "date": "2027-01-04", "departure": "07:05:00", "counter": "Ann", "status": "waiting", "loads": [6, 4, 0], "repair": {"stop": 0, "missed_ons": 0, "missed_offs": 0}}, {"id": "06649d96123290746e5826ca914b90d5", "line": "Green", "color": "green", "destination": "C", "date": "2027-01-04", "departure": "07:05:00", "counter": "Ann", "status": "accepted", "loads": [2, -3, 0], "repair": {"stop": 1, "missed_ons": 3, "missed_offs": 3}}], "total": 5, "query": {"search": "", "filter": "", "sort": "", "page": 1, "page_size": 25}}, "pile_sizes": [5, 1, 1, 2, 1], "returned_to_me": 0}, "pages": [{"standing": {"id": "06649d9612bf30fce6c1b8bc7b1af88f", "version": 1, "status": "accepted"}, "route": {"line_id": "06649d96121f08e8b162eedae143dd4e", "direction": "inbound"}, "line": {"name": "Green", "color": "green", "capacity": 40, "stops": ["A", "B", "C"]}, "counter": "Ann", "versions": [{"number": 1, "figures": {"date": "2027-01-04", "departure": "17:00:00", "counts": [{"ons": 6, "offs": 0}, {"ons": 1, "offs": 3}, {"ons": 0, "offs": 4}], "note": ""}, "handed_in_at": "2027-01-09T06:57:30.718Z", "decisions": [{"version": 1, "verdict": {"accepted": {"stop": 0, "missed_ons": 0, "missed_offs": 0}}, "by_name": "Admin", "at": "2027-01-09T06:57:30.729Z"}]}], "setbacks": [], "allowed": ["send_back"], "next_to_review": "06649d961305805ed25145e4f935f144"}, {"standing": {"id": "06649d96134bd034ec94db06689a5529", "version": 1, "status": "withdrawn"}, "route": {"line_id": "06649d96121f08e8b162eedae143dd4e", "direction": "outbound"}, "line": {"name": "Green", "color": "green", "capacity": 40, "stops": ["A", "B", "C"]}, "counter": "Ann", "versions": [{"number": 1, "figures": {"date": "2027-01-04", "departure": "10:00:00", "counts": [{"ons": 2, "offs": 0}, {"ons": 0, "offs": 5}, {"ons": 4, "offs": 1}], "note": ""}, "handed_in_at": "2027-01-09T06:57:30.754Z", "decisions": [{"version": 1, "verdict": "withdrawn", "by_name": "Ann", "at": "2027-01-09T06:57:30.762Z"}]}], "setbacks": [{"version": 1, "verdict": "withdrawn", "by_name": "Ann", "at": "2027-01-09T06:57:30.762Z"}], "allowed": [], "next_to_review": "06649d961305805ed25145e4f935f144"}, {"standing": {"id": "06649d9613152046e71639918c5143bb", "version": 1, "status": "returned"}, "route": {"line_id": "06649d96121f08e8b162eedae143dd4e", "direction": "outbound"}, "line": {"name": "Green", "color": "green", "capacity": 40, "stops": ["A", "B", "C"]}, "counter": "Ann", "versions": [{"number": 1, "figures": {"date": "2027-01-04", "departure": "09:00:00", "counts": [{"ons": 2, "offs": 0}, {"ons": 0, "offs": 5}, {"ons": 4, "offs": 1}], "note": ""}, "handed_in_at": "2027-01-09T06:57:30.740Z", "decisions": [{"version": 1, "verdict": {"returned": "Why?"}, "by_name": "Admin", "at": "2027-01-09T06:57:30.748Z"}]}], "setbacks": [{"version": 1, "verdict": {"returned": "Why?"}, "by_name": "Admin", "at": "2027-01-09T06:57:30.748Z"}], "allowed": [], "next_to_review": "06649d961305805ed25145e4f935f144"}, {"standing": {"id": "06649d961305805ed25145e4f935f144", "version": 1, "status": "waiting"}, "route": {"line_id": "06649d96121f08e8b162eedae143dd4e", "direction": "outbound"}, "line": {"name": "Green", "color": "green", "capacity": 40, "stops": ["A", "B", "C"]}, "counter": "Ann", "versions": [{"number": 1, "figures": {"date": "2027-01-04", "departure": "07:05:00", "counts": [{"ons": 6, "offs": 0}, {"ons": 1, "offs": 3}, {"ons": 0, "offs": 4}], "note": ""}, "handed_in_at": "2027-01-09T06:57:30.736Z", "decisions": []}], "setbacks": [], "allowed": ["accept", "send_back"], "accepted_instead": "06649d96123290746e5826ca914b90d5", "next_to_review": "06649d961305805ed25145e4f935f144"}, {"standing": {"id": "06649d96123290746e5826ca914b90d5", "version": 2, "status": "accepted"}, "route": {"line_id": "06649d96121f08e8b162eedae143dd4e", "direction": "outbound"}, "line": {"name": "Green", "color": "green", "capacity": 40, "stops": ["A", "B", "C"]}, "counter": "Ann", "versions": [{"number": 1, "figures": {"date": "2027-01-04", "departure": "07:00:00", "counts": [{"ons": 6, "offs": 0}, {"ons": 1, "offs": 3}, {"ons": 0, "offs": 4}], "note": ""}, "handed_in_at": "2027-01-09T06:57:30.682Z", "decisions": [{"version": 1, "verdict": {"accepted": {"stop": 0, "missed_ons": 0, "missed_offs": 0}}, "by_name": "Admin", "at": "2027-01-09T06:57:30.691Z"}, {"version": 1, "verdict": {"returned": "Check B"}, "by_name": "Admin", "at": "2027-01-09T06:57:30.698Z"}]}, {"number": 2, "figures": {"date": "2027-01-04", "departure": "07:05:00", "counts": [{"ons": 2, "offs": 0}, {"ons": 0, "offs": 5}, {"ons": 4, "offs": 1}], "note": "Rain"}, "handed_in_at": "2027-01-09T06:57:30.704Z", "decisions": [{"version": 2, "verdict": {"accepted": {"stop": 1, "missed_ons": 3, "missed_offs": 3}}, "by_name": "Admin", "at": "2027-01-09T06:57:30.712Z"}]}], "setbacks": [{"version": 1, "verdict": {"returned": "Check B"}, "by_name": "Admin", "at": "2027-01-09T06:57:30.698Z"}], "allowed": ["send_back"], "next_to_review": "06649d961305805ed25145e4f935f144"}], "report": [{"route": {"line_id": "06649d96121f08e8b162eedae143dd4e", "direction": "inbound"}, "line": {"name": "Green", "color": "green", "capacity": 40, "stops": ["A", "B", "C"]}, "crowding": {"trip_count": 1, "stretches": [{"total": 6, "repaired": 0, "highest": 6}, {"total": 4, "repaired": 0, "highest": 4}], "busiest": [0]}, "periods": [{"period": "evening", "crowding": {"trip_count": 1, "stretches": [{"total": 6, "repaired": 0, "highest": 6}, {"total": 4, "repaired": 0, "highest": 4}], "busiest": [0]}}], "is_busiest": true}, {"route": {"line_id": "06649d96121f08e8b162eedae143dd4e", "direction": "outbound"}, "line": {"name": "Green", "color": "green", "capacity": 40, "stops": ["A", "B", "C"]}, "crowding": {"trip_count": 1, "stretches": [{"total": 2, "repaired": 0, "highest": 2}, {"total": 0, "repaired": 3, "highest": 0}], "busiest": [0]}, "periods": [{"period": "morning", "crowding": {"trip_count": 1, "stretches": [{"total": 2, "repaired": 0, "highest": 2}, {"total": 0, "repaired": 3, "highest": 0}], "busiest": [0]}}], "is_busiest": false}], "download": "\ufeffLine,To,Date,Departure,Stop number,Stop,Counted on,Counted off,Added on,Added off,Repaired load\r\nGreen,C,2027-01-04,07:05:00,1,A,2,0,0,0,2\r\nGreen,C,2027-01-04,07:05:00,2,B,0,5,3,0,0\r\nGreen,C,2027-01-04,07:05:00,3,C,4,1,0,3,0\r\nGreen,A,2027-01-04,17:00:00,1,C,6,0,0,0,6\r\nGreen,A,2027-01-04,17:00:00,2,B,1,3,0,0,4\r\nGreen,A,2027-01-04,17:00:00,3,A,0,4,0,0,0\r\n"}