{"id":"e3c45222-ce4e-41f1-be00-3960bac4e181","place":"/sheets/SHEET_ID/correct#correction","path":"/sheets/SHEET_ID/correct","key":"SHEET_ID[]","presets":[],"changes":[[["counts"],"{\"kind\":\"list\",\"isOptional\":false,\"names\":[],\"parts\":[{\"kind\":\"record\",\"isOptional\":false,\"names\":[\"ons\",\"offs\"],\"parts\":[{\"kind\":\"number\",\"isOptional\":false,\"names\":[],\"parts\":[],\"rowKey\":null,\"hasPassword\":false},{\"kind\":\"number\",\"isOptional\":false,\"names\":[],\"parts\":[],\"rowKey\":null,\"hasPassword\":false}],\"rowKey\":null,\"hasPassword\":false}],\"rowKey\":null,\"hasPassword\":false}",[0,"","",null,false,[[0,"","",null,false,[[0,"10","10",null,false,[]],[0,"0","0",null,false,[]]]],[0,"","",null,false,[[0,"0","0",null,false,[]],[0,"4","4",null,false,[]]]],[0,"","",null,false,[[0,"0","0",null,false,[]],[0,"3","3",null,false,[]]]],[0,"","",null,false,[[0,"0","0",null,false,[]],[0,"3","3",null,false,[]]]]]],[0,"","",null,false,[[0,"","",null,false,[[0,"12","12",null,false,[]],[0,"0","0",null,false,[]]]],[0,"","",null,false,[[0,"0","0",null,false,[]],[0,"4","4",null,false,[]]]],[0,"","",null,false,[[0,"0","0",null,false,[]],[0,"3","3",null,false,[]]]],[0,"","",null,false,[[0,"0","0",null,false,[]],[0,"3","3",null,false,[]]]]]]],[["note"],"{\"kind\":\"text\",\"isOptional\":false,\"names\":[],\"parts\":[],\"rowKey\":null,\"hasPassword\":false}",[0,"","",null,false,[]],[0,"rain","rain",null,false,[]]]],"fields":{"counts.0.ons":[{"label":"On at A","text":"12"}],"counts.0.offs":[{"label":"Off at A","text":"0"}],"counts.1.ons":[{"label":"On at B","text":"0"}],"counts.1.offs":[{"label":"Off at B","text":"4"}],"counts.2.ons":[{"label":"On at C","text":"0"}],"counts.2.offs":[{"label":"Off at C","text":"3"}],"counts.3.ons":[{"label":"On at D","text":"0"}],"counts.3.offs":[{"label":"Off at D","text":"3"}],"note":[{"label":"Note for the planner","text":"rain"}]},"changedAt":1803891600671}
