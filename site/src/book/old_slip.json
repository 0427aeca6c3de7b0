{"leaf":{"day":6,"entry":{"garden":{"feeders":[{"spot":{"x":50,"y":30},"style":"hopper","seed":"sunflower"},{"spot":{"x":86,"y":22},"style":"tray","seed":"millet"}],"brush_piles":[]},"tallies":[{"bird":"admiral","is_fed":true,"helpings":[{"style":"hopper","seed":"sunflower","visits":8,"seeds":95}],"gave_way_to":[]},{"bird":"spangle","is_fed":false,"helpings":[{"style":"tray","seed":"millet","visits":8,"seeds":171}],"gave_way_to":[]},{"bird":"rufus","is_fed":false,"helpings":[{"style":"hopper","seed":"sunflower","visits":7,"seeds":45}],"gave_way_to":["admiral","admiral","admiral"]},{"bird":"mabel","is_fed":true,"helpings":[{"style":"tray","seed":"millet","visits":12,"seeds":245}],"gave_way_to":["spangle","spangle","spangle"]},{"bird":"bishop","is_fed":true,"helpings":[{"style":"hopper","seed":"sunflower","visits":8,"seeds":65}],"gave_way_to":["admiral","admiral","admiral"]},{"bird":"hazel","is_fed":false,"helpings":[{"style":"hopper","seed":"sunflower","visits":6,"seeds":16}],"gave_way_to":["admiral","rufus","rufus","admiral","rufus","admiral","bishop","bishop","admiral","bishop","admiral","bishop"]},{"bird":"domino","is_fed":false,"helpings":[{"style":"hopper","seed":"sunflower","visits":9,"seeds":13}],"gave_way_to":["bishop","rufus","rufus","admiral","bishop","admiral","bishop","rufus","admiral","rufus","admiral","hazel"]},{"bird":"topsy","is_fed":false,"helpings":[{"style":"hopper","seed":"sunflower","visits":6,"seeds":21}],"gave_way_to":["bishop","admiral","bishop","hazel","rufus","admiral","rufus","hazel","hazel","rufus"]},{"bird":"quiff","is_fed":false,"helpings":[{"style":"hopper","seed":"sunflower","visits":2,"seeds":1}],"gave_way_to":["rufus","bishop","rufus","hazel","hazel","admiral","rufus","topsy"]},{"bird":"soot","is_fed":false,"helpings":[{"style":"tray","seed":"millet","visits":1,"seeds":14}],"gave_way_to":[]},{"bird":"penny","is_fed":false,"helpings":[{"style":"tray","seed":"millet","visits":3,"seeds":24}],"gave_way_to":["admiral","spangle"]},{"bird":"pip","is_fed":false,"helpings":[],"gave_way_to":["hazel","hazel","admiral"]}],"checksum":3819056684}},"is_torn_out":true}