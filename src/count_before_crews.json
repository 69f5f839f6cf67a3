{"id":"f15670ec-abe4-4296-b461-e52157b7b00e","place":"/count/LINE_ID/outbound#count","path":"/count/LINE_ID/outbound","key":"LINE_ID outbound[[[\"date\"],\"{\\\"kind\\\":\\\"parsed\\\",\\\"isOptional\\\":false,\\\"names\\\":[],\\\"parts\\\":[],\\\"rowKey\\\":null,\\\"hasPassword\\\":false}\",[0,\"\",\"\",null,false,[]],[0,\"2027-03-01\",\"2027-03-01\",null,false,[]]],[[\"counts\"],\"{\\\"kind\\\":\\\"list\\\",\\\"isOptional\\\":false,\\\"names\\\":[],\\\"parts\\\":[{\\\"kind\\\":\\\"record\\\",\\\"isOptional\\\":false,\\\"names\\\":[\\\"ons\\\",\\\"offs\\\"],\\\"parts\\\":[{\\\"kind\\\":\\\"number\\\",\\\"isOptional\\\":false,\\\"names\\\":[],\\\"parts\\\":[],\\\"rowKey\\\":null,\\\"hasPassword\\\":false},{\\\"kind\\\":\\\"number\\\",\\\"isOptional\\\":false,\\\"names\\\":[],\\\"parts\\\":[],\\\"rowKey\\\":null,\\\"hasPassword\\\":false}],\\\"rowKey\\\":null,\\\"hasPassword\\\":false}],\\\"rowKey\\\":null,\\\"hasPassword\\\":false}\",[0,\"\",\"\",null,false,[]],[0,\"\",\"\",null,false,[[0,\"\",\"\",null,false,[[0,\"0\",\"0\",null,false,[]],[0,\"0\",\"0\",null,false,[]]]],[0,\"\",\"\",null,false,[[0,\"0\",\"0\",null,false,[]],[0,\"0\",\"0\",null,false,[]]]],[0,\"\",\"\",null,false,[[0,\"0\",\"0\",null,false,[]],[0,\"0\",\"0\",null,false,[]]]],[0,\"\",\"\",null,false,[[0,\"0\",\"0\",null,false,[]],[0,\"0\",\"0\",null,false,[]]]],[0,\"\",\"\",null,false,[[0,\"0\",\"0\",null,false,[]],[0,\"0\",\"0\",null,false,[]]]]]]]]","presets":[[["date"],"{\"kind\":\"parsed\",\"isOptional\":false,\"names\":[],\"parts\":[],\"rowKey\":null,\"hasPassword\":false}",[0,"","",null,false,[]],[0,"2027-03-01","2027-03-01",null,false,[]]],[["counts"],"{\"kind\":\"list\",\"isOptional\":false,\"names\":[],\"parts\":[{\"kind\":\"record\",\"isOptional\":false,\"names\":[\"ons\",\"offs\"],\"parts\":[{\"kind\":\"number\",\"isOptional\":false,\"names\":[],\"parts\":[],\"rowKey\":null,\"hasPassword\":false},{\"kind\":\"number\",\"isOptional\":false,\"names\":[],\"parts\":[],\"rowKey\":null,\"hasPassword\":false}],\"rowKey\":null,\"hasPassword\":false}],\"rowKey\":null,\"hasPassword\":false}",[0,"","",null,false,[]],[0,"","",null,false,[[0,"","",null,false,[[0,"0","0",null,false,[]],[0,"0","0",null,false,[]]]],[0,"","",null,false,[[0,"0","0",null,false,[]],[0,"0","0",null,false,[]]]],[0,"","",null,false,[[0,"0","0",null,false,[]],[0,"0","0",null,false,[]]]],[0,"","",null,false,[[0,"0","0",null,false,[]],[0,"0","0",null,false,[]]]],[0,"","",null,false,[[0,"0","0",null,false,[]],[0,"0","0",null,false,[]]]]]]]],"changes":[[["departure"],"{\"kind\":\"parsed\",\"isOptional\":false,\"names\":[],\"parts\":[],\"rowKey\":null,\"hasPassword\":false}",[0,"","",null,false,[]],[0,"08:15","08:15:00",null,false,[]]],[["counts"],"{\"kind\":\"list\",\"isOptional\":false,\"names\":[],\"parts\":[{\"kind\":\"record\",\"isOptional\":false,\"names\":[\"ons\",\"offs\"],\"parts\":[{\"kind\":\"number\",\"isOptional\":false,\"names\":[],\"parts\":[],\"rowKey\":null,\"hasPassword\":false},{\"kind\":\"number\",\"isOptional\":false,\"names\":[],\"parts\":[],\"rowKey\":null,\"hasPassword\":false}],\"rowKey\":null,\"hasPassword\":false}],\"rowKey\":null,\"hasPassword\":false}",[0,"","",null,false,[[0,"","",null,false,[[0,"0","0",null,false,[]],[0,"0","0",null,false,[]]]],[0,"","",null,false,[[0,"0","0",null,false,[]],[0,"0","0",null,false,[]]]],[0,"","",null,false,[[0,"0","0",null,false,[]],[0,"0","0",null,false,[]]]],[0,"","",null,false,[[0,"0","0",null,false,[]],[0,"0","0",null,false,[]]]],[0,"","",null,false,[[0,"0","0",null,false,[]],[0,"0","0",null,false,[]]]]]],[0,"","",null,false,[[0,"","",null,false,[[0,"7","7",null,false,[]],[0,"0","0",null,false,[]]]],[0,"","",null,false,[[0,"0","0",null,false,[]],[0,"0","0",null,false,[]]]],[0,"","",null,false,[[0,"0","0",null,false,[]],[0,"0","0",null,false,[]]]],[0,"","",null,false,[[0,"0","0",null,false,[]],[0,"0","0",null,false,[]]]],[0,"","",null,false,[[0,"0","0",null,false,[]],[0,"0","0",null,false,[]]]]]]]],"fields":{"departure":[{"label":"Left the first stop at","text":"08:15"}],"counts.0.ons":[{"label":"On at Harbor","text":"7"}],"counts.0.offs":[{"label":"Off at Harbor","text":"0"}],"counts.1.ons":[{"label":"On at Market","text":"0"}],"counts.1.offs":[{"label":"Off at Market","text":"0"}],"counts.2.ons":[{"label":"On at Museum","text":"0"}],"counts.2.offs":[{"label":"Off at Museum","text":"0"}],"counts.3.ons":[{"label":"On at College","text":"0"}],"counts.3.offs":[{"label":"Off at College","text":"0"}],"counts.4.ons":[{"label":"On at Airport","text":"0"}],"counts.4.offs":[{"label":"Off at Airport","text":"0"}]},"changedAt":1803891600446}
