{"entries":[{"garden":{"feeders":[{"spot":{"x":50,"y":30},"style":"hopper","seed":"sunflower"},{"spot":{"x":86,"y":22},"style":"tray","seed":"millet"}],"brush_piles":[]},"tallies":[
{"bird":"admiral","is_fed":true,"helpings":[{"style":"hopper","seed":"sunflower","visits":9,"seeds":102}],"gave_way_to":[]},
{"bird":"spangle","is_fed":false,"helpings":[{"style":"tray","seed":"millet","visits":8,"seeds":181}],"gave_way_to":[]},
{"bird":"rufus","is_fed":false,"helpings":[{"style":"hopper","seed":"sunflower","visits":9,"seeds":43}],"gave_way_to":["admiral","admiral","admiral","admiral","admiral","admiral"]},
{"bird":"mabel","is_fed":true,"helpings":[{"style":"tray","seed":"millet","visits":11,"seeds":219}],"gave_way_to":["spangle","spangle","spangle"]},
{"bird":"bishop","is_fed":true,"helpings":[{"style":"hopper","seed":"sunflower","visits":8,"seeds":54}],"gave_way_to":["admiral","admiral","admiral","admiral","admiral","admiral","admiral"]},
{"bird":"hazel","is_fed":false,"helpings":[{"style":"hopper","seed":"sunflower","visits":9,"seeds":14}],"gave_way_to":["spangle","bishop","admiral","bishop","bishop","rufus","rufus","bishop","bishop","admiral","bishop"]},
{"bird":"domino","is_fed":false,"helpings":[{"style":"hopper","seed":"sunflower","visits":6,"seeds":9}],"gave_way_to":["rufus","bishop","admiral","bishop","hazel","rufus","bishop","hazel","hazel","admiral","rufus"]},
{"bird":"topsy","is_fed":false,"helpings":[{"style":"hopper","seed":"sunflower","visits":7,"seeds":14}],"gave_way_to":["admiral","bishop","hazel","domino","rufus","domino","rufus","rufus","hazel","rufus"]},
{"bird":"quiff","is_fed":false,"helpings":[{"style":"hopper","seed":"sunflower","visits":2,"seeds":5}],"gave_way_to":["hazel","bishop","domino","hazel","hazel","hazel"]},
{"bird":"soot","is_fed":false,"helpings":[{"style":"tray","seed":"millet","visits":1,"seeds":9}],"gave_way_to":["spangle"]},
{"bird":"penny","is_fed":false,"helpings":[{"style":"tray","seed":"millet","visits":2,"seeds":16}],"gave_way_to":["spangle","spangle"]},
{"bird":"pip","is_fed":false,"helpings":[{"style":"hopper","seed":"sunflower","visits":1,"seeds":0}],"gave_way_to":["hazel","bishop","quiff","rufus"]}]}]}
