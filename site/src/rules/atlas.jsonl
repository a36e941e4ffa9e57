{"hint":"Asgarth hears you 1h 46m after Barrow. One way to par passes up Monday's lowest “Ring now” by 41m.","way":[1200,1305,1365],"valley":{"tower":{"x":725,"y":415},"villages":[{"name":"Asgarth","place":{"x":115,"y":325},"first_noon":1000},{"name":"Barrow","place":{"x":535,"y":460},"first_noon":1190},{"name":"Cairn","place":{"x":780,"y":155},"first_noon":810}],"ridges":[{"from":{"x":615,"y":240},"to":{"x":420,"y":245}},{"from":{"x":420,"y":245},"to":{"x":285,"y":185}},{"from":{"x":285,"y":185},"to":{"x":160,"y":200}}]}}
{"hint":"Ambry can't hear you. One way to par passes up Monday's lowest “Ring now” by 45m.","way":[1275,1125,1080],"valley":{"tower":{"x":665,"y":155},"villages":[{"name":"Ambry","place":{"x":140,"y":425},"first_noon":1150},{"name":"Bede","place":{"x":230,"y":125},"first_noon":90},{"name":"Copse","place":{"x":505,"y":365},"first_noon":300},{"name":"Dewpond","place":{"x":670,"y":470},"first_noon":1150},{"name":"Edge","place":{"x":860,"y":225},"first_noon":480}],"ridges":[{"from":{"x":305,"y":545},"to":{"x":310,"y":350}},{"from":{"x":310,"y":350},"to":{"x":285,"y":235}}]}}
{"hint":"Abney hears you 1h 34m after Esk. One way to par passes up Monday's lowest “Ring now” by 3h 26m.","way":[390,675,1050],"valley":{"tower":{"x":670,"y":280},"villages":[{"name":"Abney","place":{"x":130,"y":485},"first_noon":1140},{"name":"Bolt","place":{"x":175,"y":120},"first_noon":270},{"name":"Chime","place":{"x":255,"y":335},"first_noon":20},{"name":"Dingle","place":{"x":400,"y":460},"first_noon":750},{"name":"Esk","place":{"x":700,"y":480},"first_noon":10},{"name":"Filbert","place":{"x":865,"y":370},"first_noon":980},{"name":"Glen","place":{"x":865,"y":115},"first_noon":640}],"ridges":[{"from":{"x":405,"y":30},"to":{"x":410,"y":150}}]}}
{"hint":"Aston hears you 40m after Bunting. One way to par passes up Monday's lowest “Ring now” by 41m.","way":[735,750,1380],"valley":{"tower":{"x":530,"y":340},"villages":[{"name":"Aston","place":{"x":180,"y":460},"first_noon":640},{"name":"Bunting","place":{"x":540,"y":130},"first_noon":510},{"name":"Cherry","place":{"x":755,"y":475},"first_noon":300},{"name":"Downe","place":{"x":860,"y":315},"first_noon":240}],"ridges":[{"from":{"x":325,"y":30},"to":{"x":415,"y":195}},{"from":{"x":415,"y":195},"to":{"x":425,"y":340}}]}}
{"hint":"Arkle can't hear you. One way to par passes up Monday's lowest “Ring now” by 3h 14m.","way":[1335,195,1155],"valley":{"tower":{"x":645,"y":395},"villages":[{"name":"Arkle","place":{"x":120,"y":480},"first_noon":1370},{"name":"Bourne","place":{"x":160,"y":125},"first_noon":930},{"name":"Catkin","place":{"x":430,"y":145},"first_noon":900},{"name":"Dovecote","place":{"x":460,"y":405},"first_noon":960},{"name":"Easby","place":{"x":705,"y":115},"first_noon":590},{"name":"Fallow","place":{"x":885,"y":235},"first_noon":10}],"ridges":[{"from":{"x":310,"y":545},"to":{"x":250,"y":415}},{"from":{"x":250,"y":415},"to":{"x":240,"y":250}}]}}
{"hint":"Culver hears no bell but yours. One way to par gathers the noons near 17:00.","way":[855,975,1335],"valley":{"tower":{"x":770,"y":120},"villages":[{"name":"Anstey","place":{"x":125,"y":410},"first_noon":560},{"name":"Bampton","place":{"x":320,"y":245},"first_noon":960},{"name":"Culver","place":{"x":880,"y":420},"first_noon":600}],"ridges":[{"from":{"x":770,"y":300},"to":{"x":710,"y":450}}]}}
{"hint":"Elder hears you 53m after Dell. One way to par passes up Monday's lowest “Ring now” by 1h 44m.","way":[360,195,435],"valley":{"tower":{"x":560,"y":425},"villages":[{"name":"Abney","place":{"x":155,"y":255},"first_noon":50},{"name":"Bisley","place":{"x":290,"y":440},"first_noon":1250},{"name":"Cowslip","place":{"x":370,"y":135},"first_noon":260},{"name":"Dell","place":{"x":795,"y":420},"first_noon":740},{"name":"Elder","place":{"x":880,"y":115},"first_noon":780}],"ridges":[{"from":{"x":640,"y":30},"to":{"x":560,"y":200}}]}}
{"hint":"Anstey can't hear you. One way to par passes up Tuesday's lowest “Ring now” by 30m.","way":[960,1290,1320],"valley":{"tower":{"x":825,"y":360},"villages":[{"name":"Anstey","place":{"x":115,"y":470},"first_noon":40},{"name":"Birch","place":{"x":300,"y":125},"first_noon":1100},{"name":"Cobble","place":{"x":430,"y":460},"first_noon":840},{"name":"Drove","place":{"x":445,"y":260},"first_noon":430},{"name":"Edge","place":{"x":650,"y":170},"first_noon":730},{"name":"Fern","place":{"x":680,"y":490},"first_noon":790},{"name":"Grange","place":{"x":885,"y":145},"first_noon":270}],"ridges":[{"from":{"x":260,"y":545},"to":{"x":280,"y":415}},{"from":{"x":280,"y":415},"to":{"x":285,"y":265}}]}}
{"hint":"Axford hears you 2h 04m after Corfe. One way to par passes up Monday's lowest “Ring now” by 2h 45m.","way":[750,1380,960],"valley":{"tower":{"x":880,"y":395},"villages":[{"name":"Axford","place":{"x":130,"y":420},"first_noon":420},{"name":"Belfry","place":{"x":355,"y":300},"first_noon":1130},{"name":"Corfe","place":{"x":640,"y":480},"first_noon":970},{"name":"Drove","place":{"x":735,"y":165},"first_noon":920}],"ridges":[{"from":{"x":505,"y":160},"to":{"x":560,"y":280}}]}}
{"hint":"Arkle hears you 1h 04m after Dipper. One way to par gathers the noons near 23:00.","way":[1035,1410,1275],"valley":{"tower":{"x":565,"y":330},"villages":[{"name":"Arkle","place":{"x":125,"y":450},"first_noon":930},{"name":"Blythe","place":{"x":200,"y":110},"first_noon":730},{"name":"Croft","place":{"x":240,"y":305},"first_noon":890},{"name":"Dipper","place":{"x":430,"y":480},"first_noon":1180},{"name":"Epney","place":{"x":770,"y":380},"first_noon":680},{"name":"Flax","place":{"x":885,"y":235},"first_noon":1030}],"ridges":[{"from":{"x":550,"y":30},"to":{"x":525,"y":215}}]}}
{"hint":"Chalk can't hear you. One way to par gathers the noons near 09:00.","way":[405,540,450],"valley":{"tower":{"x":185,"y":345},"villages":[{"name":"Arden","place":{"x":335,"y":475},"first_noon":50},{"name":"Beacon","place":{"x":410,"y":140},"first_noon":190},{"name":"Chalk","place":{"x":750,"y":330},"first_noon":540}],"ridges":[{"from":{"x":635,"y":545},"to":{"x":615,"y":390}},{"from":{"x":615,"y":390},"to":{"x":530,"y":285}}]}}
{"hint":"Angelus hears you 1h 46m after Ewden. One way to par passes up Monday's lowest “Ring now” by 3h 28m.","way":[1095,1230,1095],"valley":{"tower":{"x":830,"y":165},"villages":[{"name":"Angelus","place":{"x":155,"y":130},"first_noon":70},{"name":"Beacon","place":{"x":415,"y":145},"first_noon":450},{"name":"Chime","place":{"x":535,"y":480},"first_noon":1420},{"name":"Dray","place":{"x":610,"y":305},"first_noon":50},{"name":"Ewden","place":{"x":880,"y":410},"first_noon":1350}],"ridges":[{"from":{"x":375,"y":545},"to":{"x":430,"y":410}},{"from":{"x":430,"y":410},"to":{"x":415,"y":265}}]}}
{"hint":"Grebe hears you 1h 22m after Crowle. One way to par gathers the noons near 22:30.","way":[885,1410,1275],"valley":{"tower":{"x":380,"y":330},"villages":[{"name":"Alport","place":{"x":120,"y":440},"first_noon":1120},{"name":"Bellow","place":{"x":160,"y":135},"first_noon":710},{"name":"Crowle","place":{"x":380,"y":125},"first_noon":900},{"name":"Dunlin","place":{"x":625,"y":485},"first_noon":970},{"name":"Eden","place":{"x":730,"y":285},"first_noon":730},{"name":"Firle","place":{"x":875,"y":435},"first_noon":1010},{"name":"Grebe","place":{"x":880,"y":140},"first_noon":860}],"ridges":[{"from":{"x":20,"y":320},"to":{"x":170,"y":275}},{"from":{"x":170,"y":275},"to":{"x":290,"y":300}},{"from":{"x":645,"y":30},"to":{"x":635,"y":165}}]}}
{"hint":"Bourne can't hear you. One way to par passes up Monday's lowest “Ring now” by 2h 42m.","way":[150,165,285],"valley":{"tower":{"x":825,"y":250},"villages":[{"name":"Arden","place":{"x":115,"y":345},"first_noon":340},{"name":"Bourne","place":{"x":285,"y":105},"first_noon":460},{"name":"Cinder","place":{"x":365,"y":460},"first_noon":980},{"name":"Durley","place":{"x":735,"y":445},"first_noon":650}],"ridges":[{"from":{"x":20,"y":215},"to":{"x":190,"y":215}},{"from":{"x":190,"y":215},"to":{"x":380,"y":260}},{"from":{"x":545,"y":230},"to":{"x":590,"y":65}}]}}
{"hint":"Ford hears you 1h 56m after Ayle. One way to par passes up Monday's lowest “Ring now” by 2h 01m.","way":[1230,150,1245],"valley":{"tower":{"x":230,"y":285},"villages":[{"name":"Ayle","place":{"x":145,"y":100},"first_noon":1240},{"name":"Briar","place":{"x":215,"y":485},"first_noon":800},{"name":"Chalk","place":{"x":470,"y":100},"first_noon":710},{"name":"Daisy","place":{"x":700,"y":250},"first_noon":1220},{"name":"Exton","place":{"x":840,"y":415},"first_noon":860},{"name":"Ford","place":{"x":880,"y":140},"first_noon":520}],"ridges":[{"from":{"x":420,"y":545},"to":{"x":440,"y":425}},{"from":{"x":645,"y":545},"to":{"x":570,"y":405}}]}}
{"hint":"Corfe hears no bell but yours. One way to par passes up Monday's lowest “Ring now” by 6h 08m.","way":[1380,1200,1020],"valley":{"tower":{"x":655,"y":450},"villages":[{"name":"Anstey","place":{"x":185,"y":270},"first_noon":220},{"name":"Beacon","place":{"x":395,"y":485},"first_noon":1120},{"name":"Corfe","place":{"x":770,"y":180},"first_noon":370}],"ridges":[{"from":{"x":290,"y":30},"to":{"x":355,"y":200}},{"from":{"x":355,"y":200},"to":{"x":505,"y":310}},{"from":{"x":505,"y":310},"to":{"x":635,"y":350}}]}}
{"hint":"Birch can't hear you. One way to par gathers the noons near 18:00.","way":[525,885,960],"valley":{"tower":{"x":635,"y":410},"villages":[{"name":"Ayle","place":{"x":175,"y":125},"first_noon":570},{"name":"Birch","place":{"x":220,"y":485},"first_noon":1100},{"name":"Cobble","place":{"x":245,"y":300},"first_noon":1260},{"name":"Dewpond","place":{"x":645,"y":160},"first_noon":1060},{"name":"Egret","place":{"x":860,"y":455},"first_noon":220}],"ridges":[{"from":{"x":475,"y":30},"to":{"x":465,"y":175}},{"from":{"x":435,"y":545},"to":{"x":445,"y":405}}]}}
{"hint":"Guilden hears you 1h 41m after Aynho. One way to par passes up Monday's lowest “Ring now” by 6h 55m.","way":[420,840,1275],"valley":{"tower":{"x":160,"y":290},"villages":[{"name":"Aynho","place":{"x":115,"y":100},"first_noon":630},{"name":"Bothy","place":{"x":170,"y":490},"first_noon":220},{"name":"Cley","place":{"x":355,"y":130},"first_noon":950},{"name":"Dyke","place":{"x":425,"y":465},"first_noon":1220},{"name":"Eddy","place":{"x":530,"y":265},"first_noon":630},{"name":"Forge","place":{"x":720,"y":450},"first_noon":1010},{"name":"Guilden","place":{"x":740,"y":145},"first_noon":240}],"ridges":[{"from":{"x":980,"y":235},"to":{"x":860,"y":245}},{"from":{"x":860,"y":245},"to":{"x":675,"y":295}}]}}
{"hint":"Audley hears you 1h 30m after Daisy. One way to par gathers the noons near 22:00.","way":[915,1260,1305],"valley":{"tower":{"x":745,"y":335},"villages":[{"name":"Audley","place":{"x":155,"y":185},"first_noon":1070},{"name":"Brindle","place":{"x":420,"y":475},"first_noon":610},{"name":"Cowslip","place":{"x":535,"y":185},"first_noon":720},{"name":"Daisy","place":{"x":875,"y":120},"first_noon":1380}],"ridges":[{"from":{"x":275,"y":420},"to":{"x":370,"y":275}}]}}
{"hint":"Dipper and Fennel can't hear you. One way to par passes up Monday's lowest “Ring now” by 1h 32m.","way":[165,735,1365],"valley":{"tower":{"x":340,"y":435},"villages":[{"name":"Aldwick","place":{"x":125,"y":435},"first_noon":140},{"name":"Bracken","place":{"x":235,"y":125},"first_noon":1220},{"name":"Culver","place":{"x":455,"y":210},"first_noon":620},{"name":"Dipper","place":{"x":595,"y":455},"first_noon":1070},{"name":"Eden","place":{"x":825,"y":140},"first_noon":320},{"name":"Fennel","place":{"x":840,"y":430},"first_noon":700}],"ridges":[{"from":{"x":430,"y":545},"to":{"x":480,"y":390}}]}}
{"hint":"Catkin hears you 45m after Bothy. One way to par gathers the noons near 17:00.","way":[585,810,1365,1365],"valley":{"tower":{"x":455,"y":340},"villages":[{"name":"Angelus","place":{"x":215,"y":120},"first_noon":1010},{"name":"Bothy","place":{"x":660,"y":430},"first_noon":270},{"name":"Catkin","place":{"x":790,"y":115},"first_noon":820}],"ridges":[{"from":{"x":980,"y":360},"to":{"x":805,"y":320}},{"from":{"x":805,"y":320},"to":{"x":685,"y":225}}]}}
{"hint":"Anstey hears you 59m after Etal. One way to par gathers the noons near 23:00.","way":[645,945,1275,90],"valley":{"tower":{"x":630,"y":240},"villages":[{"name":"Anstey","place":{"x":190,"y":420},"first_noon":310},{"name":"Bisley","place":{"x":230,"y":120},"first_noon":1250},{"name":"Clapper","place":{"x":430,"y":405},"first_noon":1010},{"name":"Drove","place":{"x":705,"y":485},"first_noon":740},{"name":"Etal","place":{"x":865,"y":265},"first_noon":800}],"ridges":[{"from":{"x":260,"y":255},"to":{"x":130,"y":265}}]}}
{"hint":"Alport and Calder can't hear you. One way to par passes up Tuesday's lowest “Ring now” by 2h 41m.","way":[960,1320,1395,690],"valley":{"tower":{"x":855,"y":345},"villages":[{"name":"Alport","place":{"x":125,"y":475},"first_noon":1240},{"name":"Buckle","place":{"x":130,"y":280},"first_noon":1190},{"name":"Calder","place":{"x":360,"y":455},"first_noon":450},{"name":"Dingle","place":{"x":400,"y":100},"first_noon":610},{"name":"Exton","place":{"x":565,"y":230},"first_noon":810},{"name":"Fable","place":{"x":725,"y":100},"first_noon":830},{"name":"Greave","place":{"x":730,"y":485},"first_noon":440}],"ridges":[{"from":{"x":555,"y":355},"to":{"x":550,"y":540}}]}}
{"hint":"Dipper hears you 1h 39m after Abney. One way to par passes up Monday's lowest “Ring now” by 2h 59m.","way":[780,705,795,1110],"valley":{"tower":{"x":175,"y":160},"villages":[{"name":"Abney","place":{"x":125,"y":480},"first_noon":500},{"name":"Bampton","place":{"x":360,"y":485},"first_noon":1270},{"name":"Corfe","place":{"x":740,"y":125},"first_noon":420},{"name":"Dipper","place":{"x":885,"y":260},"first_noon":590}],"ridges":[{"from":{"x":530,"y":545},"to":{"x":470,"y":390}},{"from":{"x":470,"y":390},"to":{"x":365,"y":245}}]}}
{"hint":"Frome hears you 2h 09m after Arkle. One way to par passes up Tuesday's lowest “Ring now” by 33m.","way":[435,885,1230,105],"valley":{"tower":{"x":130,"y":350},"villages":[{"name":"Arkle","place":{"x":110,"y":165},"first_noon":820},{"name":"Bothy","place":{"x":255,"y":490},"first_noon":950},{"name":"Cobble","place":{"x":335,"y":145},"first_noon":120},{"name":"Dipper","place":{"x":535,"y":310},"first_noon":710},{"name":"Etal","place":{"x":710,"y":145},"first_noon":480},{"name":"Frome","place":{"x":825,"y":460},"first_noon":930}],"ridges":[{"from":{"x":980,"y":155},"to":{"x":800,"y":225}},{"from":{"x":800,"y":225},"to":{"x":700,"y":305}}]}}
{"hint":"Abney can't hear you. One way to par passes up Monday's lowest “Ring now” by 2h 29m.","way":[1005,870,945,1365],"valley":{"tower":{"x":775,"y":375},"villages":[{"name":"Abney","place":{"x":195,"y":110},"first_noon":1070},{"name":"Buckle","place":{"x":385,"y":395},"first_noon":450},{"name":"Corfe","place":{"x":825,"y":120},"first_noon":480}],"ridges":[{"from":{"x":660,"y":30},"to":{"x":695,"y":170}},{"from":{"x":695,"y":170},"to":{"x":655,"y":345}}]}}
{"hint":"Arden hears you 2h 05m after Enstone. One way to par gathers the noons near 23:00.","way":[795,1230,1110,75],"valley":{"tower":{"x":810,"y":280},"villages":[{"name":"Arden","place":{"x":130,"y":105},"first_noon":1150},{"name":"Brindle","place":{"x":280,"y":460},"first_noon":1030},{"name":"Copse","place":{"x":310,"y":190},"first_noon":660},{"name":"Dial","place":{"x":480,"y":100},"first_noon":690},{"name":"Enstone","place":{"x":825,"y":480},"first_noon":650}],"ridges":[{"from":{"x":465,"y":335},"to":{"x":595,"y":270}}]}}
{"hint":"Gully hears you 43m after Daisy. One way to par gathers the noons near 23:00.","way":[855,1140,1155,135],"valley":{"tower":{"x":505,"y":295},"villages":[{"name":"Arkle","place":{"x":130,"y":240},"first_noon":410},{"name":"Briar","place":{"x":180,"y":470},"first_noon":830},{"name":"Cherry","place":{"x":310,"y":130},"first_noon":400},{"name":"Daisy","place":{"x":395,"y":475},"first_noon":440},{"name":"Emley","place":{"x":670,"y":130},"first_noon":760},{"name":"Fennel","place":{"x":710,"y":450},"first_noon":560},{"name":"Gully","place":{"x":885,"y":265},"first_noon":540}],"ridges":[{"from":{"x":465,"y":30},"to":{"x":475,"y":200}}]}}
{"hint":"Acre can't hear you. One way to par passes up Monday's lowest “Ring now” by 31m.","way":[450,465,1425,705],"valley":{"tower":{"x":675,"y":450},"villages":[{"name":"Acre","place":{"x":130,"y":490},"first_noon":230},{"name":"Bede","place":{"x":250,"y":115},"first_noon":700},{"name":"Cherry","place":{"x":305,"y":300},"first_noon":810},{"name":"Drove","place":{"x":840,"y":215},"first_noon":1090}],"ridges":[{"from":{"x":445,"y":545},"to":{"x":425,"y":415}}]}}
{"hint":"Etal hears you 1h 15m after Audley. One way to par gathers the noons near 23:00.","way":[1005,1245,1275,1320],"valley":{"tower":{"x":340,"y":155},"villages":[{"name":"Audley","place":{"x":115,"y":180},"first_noon":1050},{"name":"Bunting","place":{"x":135,"y":465},"first_noon":710},{"name":"Cherry","place":{"x":590,"y":385},"first_noon":980},{"name":"Draycot","place":{"x":695,"y":125},"first_noon":540},{"name":"Etal","place":{"x":755,"y":475},"first_noon":960},{"name":"Furlong","place":{"x":840,"y":280},"first_noon":1070}],"ridges":[{"from":{"x":485,"y":545},"to":{"x":415,"y":420}},{"from":{"x":415,"y":420},"to":{"x":285,"y":290}}]}}
{"hint":"Catkin hears you 59m after Asgarth. One way to par passes up Tuesday's lowest “Ring now” by 1h 32m.","way":[1005,1335,1350,1350],"valley":{"tower":{"x":445,"y":125},"villages":[{"name":"Asgarth","place":{"x":250,"y":160},"first_noon":970},{"name":"Bolt","place":{"x":270,"y":415},"first_noon":630},{"name":"Catkin","place":{"x":855,"y":265},"first_noon":950}],"ridges":[{"from":{"x":495,"y":545},"to":{"x":550,"y":425}},{"from":{"x":550,"y":425},"to":{"x":540,"y":240}}]}}
{"hint":"Ember can't hear you. One way to par passes up Monday's lowest “Ring now” by 37m.","way":[270,240,180,1275],"valley":{"tower":{"x":165,"y":110},"villages":[{"name":"Aspen","place":{"x":135,"y":445},"first_noon":910},{"name":"Briar","place":{"x":245,"y":290},"first_noon":940},{"name":"Carol","place":{"x":385,"y":145},"first_noon":700},{"name":"Drove","place":{"x":670,"y":475},"first_noon":520},{"name":"Ember","place":{"x":785,"y":285},"first_noon":490}],"ridges":[{"from":{"x":530,"y":30},"to":{"x":550,"y":205}},{"from":{"x":550,"y":205},"to":{"x":665,"y":355}}]}}
{"hint":"Axford hears you 1h 29m after Eyam. One way to par passes up Monday's lowest “Ring now” by 1h 48m.","way":[960,900,1290,165],"valley":{"tower":{"x":635,"y":310},"villages":[{"name":"Axford","place":{"x":120,"y":480},"first_noon":850},{"name":"Brindle","place":{"x":175,"y":135},"first_noon":380},{"name":"Calder","place":{"x":275,"y":305},"first_noon":580},{"name":"Dewpond","place":{"x":365,"y":475},"first_noon":630},{"name":"Eyam","place":{"x":640,"y":125},"first_noon":360},{"name":"Finch","place":{"x":875,"y":445},"first_noon":360},{"name":"Goring","place":{"x":880,"y":100},"first_noon":560}],"ridges":[{"from":{"x":490,"y":545},"to":{"x":550,"y":400}}]}}
{"hint":"Drove hears you 1h 03m after Arden. One way to par gathers the noons near 23:00.","way":[585,1035,1290,60],"valley":{"tower":{"x":370,"y":185},"villages":[{"name":"Arden","place":{"x":110,"y":190},"first_noon":810},{"name":"Bede","place":{"x":120,"y":385},"first_noon":510},{"name":"Cowslip","place":{"x":710,"y":135},"first_noon":840},{"name":"Drove","place":{"x":875,"y":285},"first_noon":830}],"ridges":[{"from":{"x":370,"y":545},"to":{"x":395,"y":400}},{"from":{"x":395,"y":400},"to":{"x":485,"y":265}}]}}
{"hint":"Edge and Frith can't hear you. One way to par passes up Tuesday's lowest “Ring now” by 2h 35m.","way":[1320,1395,1185,1305],"valley":{"tower":{"x":510,"y":375},"villages":[{"name":"Attle","place":{"x":110,"y":320},"first_noon":180},{"name":"Briar","place":{"x":265,"y":435},"first_noon":120},{"name":"Cobble","place":{"x":320,"y":110},"first_noon":780},{"name":"Dingle","place":{"x":755,"y":475},"first_noon":260},{"name":"Edge","place":{"x":850,"y":295},"first_noon":0},{"name":"Frith","place":{"x":865,"y":110},"first_noon":1080}],"ridges":[{"from":{"x":630,"y":30},"to":{"x":635,"y":220}},{"from":{"x":635,"y":220},"to":{"x":730,"y":365}}]}}
{"hint":"Cairn hears you 2h 05m after Axford. One way to par gathers the noons near 02:00.","way":[165,210,1185,1230],"valley":{"tower":{"x":120,"y":165},"villages":[{"name":"Axford","place":{"x":145,"y":450},"first_noon":1320},{"name":"Blythe","place":{"x":685,"y":290},"first_noon":530},{"name":"Cairn","place":{"x":850,"y":455},"first_noon":230}],"ridges":[{"from":{"x":535,"y":545},"to":{"x":610,"y":395}}]}}
{"hint":"Arden hears you 2h 02m after Etal. One way to par gathers the noons near 23:30.","way":[1230,1080,990,1320],"valley":{"tower":{"x":840,"y":460},"villages":[{"name":"Arden","place":{"x":120,"y":420},"first_noon":410},{"name":"Bisley","place":{"x":385,"y":465},"first_noon":1260},{"name":"Chime","place":{"x":545,"y":140},"first_noon":1320},{"name":"Damson","place":{"x":620,"y":315},"first_noon":1350},{"name":"Etal","place":{"x":890,"y":230},"first_noon":200}],"ridges":[{"from":{"x":20,"y":190},"to":{"x":150,"y":245}},{"from":{"x":150,"y":245},"to":{"x":285,"y":230}},{"from":{"x":285,"y":230},"to":{"x":415,"y":275}}]}}
{"hint":"Aston can't hear you. One way to par passes up Tuesday's lowest “Ring now” by 1h 32m.","way":[1050,60,1260,585],"valley":{"tower":{"x":325,"y":265},"villages":[{"name":"Aston","place":{"x":115,"y":470},"first_noon":1290},{"name":"Blythe","place":{"x":145,"y":100},"first_noon":890},{"name":"Chime","place":{"x":465,"y":105},"first_noon":550},{"name":"Dray","place":{"x":510,"y":490},"first_noon":1310},{"name":"Ermine","place":{"x":615,"y":245},"first_noon":690},{"name":"Ford","place":{"x":730,"y":100},"first_noon":690},{"name":"Goring","place":{"x":885,"y":410},"first_noon":670}],"ridges":[{"from":{"x":710,"y":545},"to":{"x":610,"y":375}},{"from":{"x":20,"y":270},"to":{"x":195,"y":300}},{"from":{"x":195,"y":300},"to":{"x":330,"y":425}}]}}
{"hint":"Aynho hears you 1h 29m after Dial. One way to par passes up Monday's lowest “Ring now” by 4h 35m.","way":[180,480,765,660],"valley":{"tower":{"x":710,"y":230},"villages":[{"name":"Aynho","place":{"x":160,"y":125},"first_noon":380},{"name":"Bourne","place":{"x":265,"y":460},"first_noon":1430},{"name":"Copse","place":{"x":370,"y":200},"first_noon":1040},{"name":"Dial","place":{"x":820,"y":400},"first_noon":480}],"ridges":[{"from":{"x":510,"y":375},"to":{"x":625,"y":470}}]}}
{"hint":"Ambry hears you 1h 39m after Fell. One way to par passes up Monday's lowest “Ring now” by 39m.","way":[945,1185,1110,1200],"valley":{"tower":{"x":650,"y":150},"villages":[{"name":"Ambry","place":{"x":120,"y":455},"first_noon":470},{"name":"Bewley","place":{"x":125,"y":130},"first_noon":720},{"name":"Cherry","place":{"x":320,"y":345},"first_noon":860},{"name":"Dial","place":{"x":495,"y":435},"first_noon":390},{"name":"Ewden","place":{"x":735,"y":490},"first_noon":960},{"name":"Fell","place":{"x":865,"y":160},"first_noon":570}],"ridges":[{"from":{"x":20,"y":225},"to":{"x":175,"y":255}},{"from":{"x":175,"y":255},"to":{"x":355,"y":185}}]}}
{"hint":"Catkin can't hear you. One way to par passes up Monday's lowest “Ring now” by 56m.","way":[510,630,720,1335],"valley":{"tower":{"x":180,"y":165},"villages":[{"name":"Axford","place":{"x":110,"y":375},"first_noon":160},{"name":"Buckle","place":{"x":485,"y":480},"first_noon":80},{"name":"Catkin","place":{"x":775,"y":250},"first_noon":790}],"ridges":[{"from":{"x":475,"y":330},"to":{"x":375,"y":250}},{"from":{"x":375,"y":250},"to":{"x":310,"y":95}}]}}
{"hint":"Ebb hears you 1h 19m after Chime. One way to par passes up Monday's lowest “Ring now” by 1h 32m.","way":[1080,1290,1320,1335],"valley":{"tower":{"x":365,"y":245},"villages":[{"name":"Aspen","place":{"x":160,"y":335},"first_noon":750},{"name":"Bothy","place":{"x":190,"y":100},"first_noon":620},{"name":"Chime","place":{"x":425,"y":445},"first_noon":670},{"name":"Darley","place":{"x":705,"y":215},"first_noon":490},{"name":"Ebb","place":{"x":880,"y":130},"first_noon":970}],"ridges":[{"from":{"x":525,"y":285},"to":{"x":610,"y":410}}]}}
{"hint":"Aynho hears you 51m after Downe. One way to par gathers the noons near 23:00.","way":[735,1005,1260,60],"valley":{"tower":{"x":515,"y":280},"villages":[{"name":"Aynho","place":{"x":115,"y":200},"first_noon":400},{"name":"Bodkin","place":{"x":310,"y":390},"first_noon":590},{"name":"Culver","place":{"x":320,"y":125},"first_noon":680},{"name":"Downe","place":{"x":480,"y":480},"first_noon":270},{"name":"Eddy","place":{"x":740,"y":440},"first_noon":390},{"name":"Fern","place":{"x":800,"y":100},"first_noon":330},{"name":"Gannet","place":{"x":875,"y":305},"first_noon":840}],"ridges":[{"from":{"x":655,"y":30},"to":{"x":595,"y":165}}]}}
{"hint":"Attle and Barrow can't hear you. One way to par gathers the noons near 09:30.","way":[135,90,600,1215],"valley":{"tower":{"x":805,"y":430},"villages":[{"name":"Attle","place":{"x":130,"y":125},"first_noon":1380},{"name":"Barrow","place":{"x":380,"y":390},"first_noon":810},{"name":"Chime","place":{"x":595,"y":105},"first_noon":660},{"name":"Dial","place":{"x":880,"y":215},"first_noon":300}],"ridges":[{"from":{"x":475,"y":545},"to":{"x":520,"y":420}},{"from":{"x":520,"y":420},"to":{"x":550,"y":255}}]}}
{"hint":"Fennel hears you 1h 54m after Calder. One way to par gathers the noons near 22:00.","way":[900,825,1260,195],"valley":{"tower":{"x":150,"y":415},"villages":[{"name":"Axford","place":{"x":120,"y":100},"first_noon":510},{"name":"Brindle","place":{"x":340,"y":175},"first_noon":650},{"name":"Calder","place":{"x":355,"y":460},"first_noon":430},{"name":"Durley","place":{"x":500,"y":290},"first_noon":720},{"name":"Eyot","place":{"x":695,"y":115},"first_noon":630},{"name":"Fennel","place":{"x":815,"y":475},"first_noon":590}],"ridges":[{"from":{"x":980,"y":200},"to":{"x":855,"y":265}},{"from":{"x":855,"y":265},"to":{"x":735,"y":280}},{"from":{"x":735,"y":280},"to":{"x":600,"y":260}}]}}
{"hint":"Cowslip hears you 1h 01m after Aynho. One way to par gathers the noons near 22:00.","way":[960,1170,1320,1335],"valley":{"tower":{"x":380,"y":280},"villages":[{"name":"Aynho","place":{"x":190,"y":285},"first_noon":850},{"name":"Bourne","place":{"x":620,"y":470},"first_noon":590},{"name":"Cowslip","place":{"x":775,"y":105},"first_noon":700}],"ridges":[{"from":{"x":980,"y":395},"to":{"x":855,"y":385}},{"from":{"x":855,"y":385},"to":{"x":700,"y":350}},{"from":{"x":700,"y":350},"to":{"x":570,"y":290}}]}}
{"hint":"Elder can't hear you. One way to par passes up Monday's lowest “Ring now” by 8h 09m.","way":[525,435,375,1320],"valley":{"tower":{"x":340,"y":395},"villages":[{"name":"Audley","place":{"x":125,"y":105},"first_noon":1130},{"name":"Bede","place":{"x":125,"y":415},"first_noon":1050},{"name":"Catkin","place":{"x":375,"y":160},"first_noon":1020},{"name":"Darley","place":{"x":645,"y":135},"first_noon":1430},{"name":"Elder","place":{"x":800,"y":435},"first_noon":390}],"ridges":[{"from":{"x":445,"y":545},"to":{"x":505,"y":380}}]}}
{"hint":"Glebe hears you 1h 19m after Drift. One way to par gathers the noons near 23:00.","way":[735,990,1290,60],"valley":{"tower":{"x":410,"y":385},"villages":[{"name":"Aynho","place":{"x":120,"y":475},"first_noon":630},{"name":"Birch","place":{"x":140,"y":105},"first_noon":360},{"name":"Compline","place":{"x":395,"y":180},"first_noon":160},{"name":"Drift","place":{"x":575,"y":475},"first_noon":420},{"name":"Esk","place":{"x":705,"y":320},"first_noon":400},{"name":"Ferry","place":{"x":725,"y":125},"first_noon":580},{"name":"Glebe","place":{"x":885,"y":225},"first_noon":140}],"ridges":[{"from":{"x":20,"y":320},"to":{"x":180,"y":260}}]}}
{"hint":"Darley hears you 1h 48m after Asgarth. One way to par gathers the noons near 23:00.","way":[675,1005,1275,1290,1305],"valley":{"tower":{"x":265,"y":305},"villages":[{"name":"Asgarth","place":{"x":115,"y":435},"first_noon":410},{"name":"Bothy","place":{"x":225,"y":100},"first_noon":360},{"name":"Chime","place":{"x":550,"y":485},"first_noon":780},{"name":"Darley","place":{"x":890,"y":375},"first_noon":980}],"ridges":[{"from":{"x":430,"y":30},"to":{"x":510,"y":175}},{"from":{"x":510,"y":175},"to":{"x":575,"y":280}}]}}
{"hint":"Aynho and Blythe can't hear you. One way to par gathers the noons near 21:30.","way":[105,915,930,945,615],"valley":{"tower":{"x":690,"y":370},"villages":[{"name":"Aynho","place":{"x":110,"y":235},"first_noon":130},{"name":"Blythe","place":{"x":185,"y":485},"first_noon":1060},{"name":"Cherry","place":{"x":260,"y":100},"first_noon":500},{"name":"Dewpond","place":{"x":500,"y":110},"first_noon":1030},{"name":"Ermine","place":{"x":735,"y":115},"first_noon":1130},{"name":"Frith","place":{"x":855,"y":490},"first_noon":1040}],"ridges":[{"from":{"x":370,"y":395},"to":{"x":515,"y":435}},{"from":{"x":515,"y":435},"to":{"x":615,"y":530}},{"from":{"x":20,"y":320},"to":{"x":145,"y":355}},{"from":{"x":145,"y":355},"to":{"x":265,"y":320}},{"from":{"x":265,"y":320},"to":{"x":445,"y":260}}]}}
{"hint":"Arkle hears you 51m after Crowle. One way to par gathers the noons near 22:30.","way":[825,960,1125,1305,1335],"valley":{"tower":{"x":630,"y":175},"villages":[{"name":"Arkle","place":{"x":185,"y":135},"first_noon":960},{"name":"Beacon","place":{"x":770,"y":460},"first_noon":460},{"name":"Crowle","place":{"x":870,"y":180},"first_noon":710}],"ridges":[{"from":{"x":560,"y":545},"to":{"x":535,"y":350}},{"from":{"x":535,"y":350},"to":{"x":455,"y":195}}]}}
{"hint":"Audley hears you 2h 14m after Deepdene. One way to par gathers the noons near 16:00.","way":[285,60,345,810,1035],"valley":{"tower":{"x":810,"y":190},"villages":[{"name":"Audley","place":{"x":135,"y":470},"first_noon":810},{"name":"Bisley","place":{"x":340,"y":400},"first_noon":520},{"name":"Cobble","place":{"x":375,"y":115},"first_noon":160},{"name":"Deepdene","place":{"x":690,"y":340},"first_noon":440},{"name":"Ebb","place":{"x":825,"y":480},"first_noon":440}],"ridges":[{"from":{"x":20,"y":225},"to":{"x":135,"y":295}},{"from":{"x":135,"y":295},"to":{"x":275,"y":300}},{"from":{"x":275,"y":300},"to":{"x":400,"y":260}}]}}
{"hint":"Grove can't hear you. One way to par passes up Monday's lowest “Ring now” by 4h 56m.","way":[720,1125,90,315,1290],"valley":{"tower":{"x":325,"y":475},"villages":[{"name":"Audley","place":{"x":130,"y":485},"first_noon":570},{"name":"Beacon","place":{"x":145,"y":105},"first_noon":570},{"name":"Culver","place":{"x":335,"y":215},"first_noon":120},{"name":"Deepdene","place":{"x":580,"y":155},"first_noon":1060},{"name":"Eden","place":{"x":665,"y":320},"first_noon":160},{"name":"Fell","place":{"x":830,"y":120},"first_noon":480},{"name":"Grove","place":{"x":865,"y":450},"first_noon":1180}],"ridges":[{"from":{"x":525,"y":545},"to":{"x":535,"y":415}}]}}
{"hint":"Aynho hears you 2h 19m after Cobble. One way to par passes up Tuesday's lowest “Ring now” by 1h 10m.","way":[855,1185,1245,1305,1380],"valley":{"tower":{"x":860,"y":340},"villages":[{"name":"Aynho","place":{"x":115,"y":430},"first_noon":500},{"name":"Bolt","place":{"x":375,"y":375},"first_noon":760},{"name":"Cobble","place":{"x":740,"y":490},"first_noon":720},{"name":"Dell","place":{"x":845,"y":140},"first_noon":470}],"ridges":[{"from":{"x":695,"y":30},"to":{"x":655,"y":190}},{"from":{"x":655,"y":190},"to":{"x":590,"y":315}}]}}
{"hint":"Fern hears you 1h 11m after Blythe. One way to par passes up Monday's lowest “Ring now” by 41m.","way":[330,855,1080,1305,60],"valley":{"tower":{"x":355,"y":310},"villages":[{"name":"Attle","place":{"x":135,"y":480},"first_noon":1410},{"name":"Blythe","place":{"x":215,"y":145},"first_noon":860},{"name":"Crowle","place":{"x":450,"y":105},"first_noon":350},{"name":"Drift","place":{"x":570,"y":480},"first_noon":500},{"name":"Eyam","place":{"x":670,"y":310},"first_noon":370},{"name":"Fern","place":{"x":845,"y":195},"first_noon":560}],"ridges":[{"from":{"x":675,"y":30},"to":{"x":595,"y":175}},{"from":{"x":595,"y":175},"to":{"x":430,"y":260}}]}}
{"hint":"Anstey and Bothy can't hear you. One way to par passes up Monday's lowest “Ring now” by 1h 20m.","way":[330,120,1290,1365,150],"valley":{"tower":{"x":875,"y":185},"villages":[{"name":"Anstey","place":{"x":115,"y":400},"first_noon":260},{"name":"Bothy","place":{"x":295,"y":285},"first_noon":1310},{"name":"Chime","place":{"x":590,"y":460},"first_noon":850}],"ridges":[{"from":{"x":565,"y":30},"to":{"x":575,"y":230}},{"from":{"x":575,"y":230},"to":{"x":520,"y":345}}]}}
{"hint":"Echo hears you 45m after Cowslip. One way to par gathers the noons near 23:00.","way":[510,870,1155,1170,75],"valley":{"tower":{"x":470,"y":230},"villages":[{"name":"Acre","place":{"x":135,"y":145},"first_noon":740},{"name":"Bourne","place":{"x":225,"y":325},"first_noon":670},{"name":"Cowslip","place":{"x":380,"y":445},"first_noon":400},{"name":"Dovecote","place":{"x":650,"y":480},"first_noon":170},{"name":"Echo","place":{"x":865,"y":110},"first_noon":660}],"ridges":[{"from":{"x":980,"y":245},"to":{"x":795,"y":275}},{"from":{"x":795,"y":275},"to":{"x":620,"y":355}}]}}
{"hint":"Arden hears you 1h 25m after Frith. One way to par gathers the noons near 23:00.","way":[825,990,1275,1320,1320],"valley":{"tower":{"x":570,"y":425},"villages":[{"name":"Arden","place":{"x":120,"y":100},"first_noon":600},{"name":"Bede","place":{"x":195,"y":275},"first_noon":1180},{"name":"Cinder","place":{"x":325,"y":485},"first_noon":510},{"name":"Downe","place":{"x":355,"y":140},"first_noon":350},{"name":"Esk","place":{"x":625,"y":100},"first_noon":970},{"name":"Frith","place":{"x":775,"y":485},"first_noon":690},{"name":"Guilden","place":{"x":885,"y":255},"first_noon":540}],"ridges":[{"from":{"x":795,"y":30},"to":{"x":760,"y":160}},{"from":{"x":760,"y":160},"to":{"x":645,"y":295}}]}}
{"hint":"Bewley and Cairn can't hear you. One way to par gathers the noons near 20:30.","way":[570,1080,1245,60,450],"valley":{"tower":{"x":165,"y":210},"villages":[{"name":"Alport","place":{"x":485,"y":120},"first_noon":860},{"name":"Bewley","place":{"x":515,"y":480},"first_noon":1420},{"name":"Cairn","place":{"x":730,"y":475},"first_noon":910},{"name":"Dray","place":{"x":850,"y":280},"first_noon":330}],"ridges":[{"from":{"x":195,"y":380},"to":{"x":320,"y":370}},{"from":{"x":320,"y":370},"to":{"x":450,"y":350}},{"from":{"x":450,"y":350},"to":{"x":590,"y":340}}]}}
{"hint":"Fallow hears you 1h 03m after Brindle. One way to par passes up Monday's lowest “Ring now” by 1h 22m.","way":[330,720,990,1245,60],"valley":{"tower":{"x":450,"y":310},"villages":[{"name":"Aspen","place":{"x":120,"y":275},"first_noon":560},{"name":"Brindle","place":{"x":300,"y":425},"first_noon":660},{"name":"Combe","place":{"x":540,"y":125},"first_noon":1190},{"name":"Deepdene","place":{"x":645,"y":450},"first_noon":340},{"name":"Ewden","place":{"x":760,"y":270},"first_noon":130},{"name":"Fallow","place":{"x":880,"y":415},"first_noon":110}],"ridges":[{"from":{"x":370,"y":30},"to":{"x":385,"y":230}}]}}
{"hint":"Corfe hears no bell but yours. One way to par gathers the noons near 23:00.","way":[1035,1215,1335,1335,1350],"valley":{"tower":{"x":620,"y":145},"villages":[{"name":"Aldwick","place":{"x":225,"y":405},"first_noon":1140},{"name":"Belfry","place":{"x":360,"y":275},"first_noon":870},{"name":"Corfe","place":{"x":785,"y":355},"first_noon":750}],"ridges":[{"from":{"x":685,"y":545},"to":{"x":620,"y":375}},{"from":{"x":620,"y":375},"to":{"x":575,"y":260}}]}}
{"hint":"Aynho can't hear you. One way to par gathers the noons near 12:30.","way":[390,615,765,600,600],"valley":{"tower":{"x":790,"y":455},"villages":[{"name":"Aynho","place":{"x":110,"y":140},"first_noon":810},{"name":"Bothy","place":{"x":185,"y":465},"first_noon":130},{"name":"Compline","place":{"x":420,"y":475},"first_noon":310},{"name":"Drove","place":{"x":515,"y":195},"first_noon":240},{"name":"Egret","place":{"x":870,"y":110},"first_noon":1110}],"ridges":[{"from":{"x":725,"y":30},"to":{"x":725,"y":170}},{"from":{"x":725,"y":170},"to":{"x":750,"y":315}},{"from":{"x":20,"y":300},"to":{"x":210,"y":320}},{"from":{"x":210,"y":320},"to":{"x":395,"y":365}},{"from":{"x":395,"y":365},"to":{"x":565,"y":310}}]}}
{"hint":"Guilden hears you 1h 48m after Dewpond. One way to par passes up Tuesday's lowest “Ring now” by 34m.","way":[660,885,1230,1395,1365],"valley":{"tower":{"x":275,"y":310},"villages":[{"name":"Aldwick","place":{"x":115,"y":455},"first_noon":520},{"name":"Blythe","place":{"x":135,"y":135},"first_noon":310},{"name":"Combe","place":{"x":370,"y":105},"first_noon":90},{"name":"Dewpond","place":{"x":410,"y":440},"first_noon":500},{"name":"Egret","place":{"x":735,"y":315},"first_noon":890},{"name":"Fell","place":{"x":865,"y":150},"first_noon":270},{"name":"Guilden","place":{"x":880,"y":435},"first_noon":300}],"ridges":[{"from":{"x":480,"y":30},"to":{"x":575,"y":175}}]}}
{"hint":"Daisy hears you 1h 49m after Briar. One way to par gathers the noons near 23:00.","way":[930,1155,180,1395,1365],"valley":{"tower":{"x":135,"y":415},"villages":[{"name":"Asgarth","place":{"x":115,"y":185},"first_noon":580},{"name":"Briar","place":{"x":340,"y":415},"first_noon":760},{"name":"Compline","place":{"x":625,"y":225},"first_noon":1050},{"name":"Daisy","place":{"x":775,"y":380},"first_noon":500}],"ridges":[{"from":{"x":395,"y":30},"to":{"x":340,"y":180}},{"from":{"x":340,"y":180},"to":{"x":285,"y":290}}]}}
{"hint":"Ford can't hear you. One way to par passes up Tuesday's lowest “Ring now” by 1h 45m.","way":[1245,75,1035,540,660],"valley":{"tower":{"x":160,"y":380},"villages":[{"name":"Angelus","place":{"x":155,"y":160},"first_noon":660},{"name":"Barrow","place":{"x":330,"y":460},"first_noon":1030},{"name":"Chalk","place":{"x":350,"y":115},"first_noon":630},{"name":"Dunlin","place":{"x":470,"y":270},"first_noon":1340},{"name":"Enstone","place":{"x":765,"y":435},"first_noon":1230},{"name":"Ford","place":{"x":850,"y":130},"first_noon":1240}],"ridges":[{"from":{"x":595,"y":30},"to":{"x":695,"y":195}},{"from":{"x":695,"y":195},"to":{"x":735,"y":320}}]}}
{"hint":"Arkle hears no bell but yours. One way to par passes up Monday's lowest “Ring now” by 5h 45m.","way":[1230,1170,990,795,1305],"valley":{"tower":{"x":355,"y":475},"villages":[{"name":"Arkle","place":{"x":130,"y":185},"first_noon":270},{"name":"Bampton","place":{"x":700,"y":235},"first_noon":710},{"name":"Cowslip","place":{"x":845,"y":470},"first_noon":950}],"ridges":[{"from":{"x":350,"y":30},"to":{"x":330,"y":190}},{"from":{"x":330,"y":190},"to":{"x":375,"y":340}}]}}
{"hint":"Ermine hears you 1h 52m after Asgarth. One way to par passes up Monday's lowest “Ring now” by 1h 04m.","way":[555,645,705,1245,135],"valley":{"tower":{"x":305,"y":170},"villages":[{"name":"Asgarth","place":{"x":110,"y":160},"first_noon":720},{"name":"Bracken","place":{"x":215,"y":480},"first_noon":220},{"name":"Cinder","place":{"x":360,"y":355},"first_noon":1220},{"name":"Dray","place":{"x":770,"y":210},"first_noon":310},{"name":"Ermine","place":{"x":870,"y":475},"first_noon":910}],"ridges":[{"from":{"x":445,"y":545},"to":{"x":510,"y":425}}]}}
{"hint":"Esk and Gnomon can't hear you. One way to par gathers the noons near 22:30.","way":[1050,885,135,330,1230],"valley":{"tower":{"x":310,"y":300},"villages":[{"name":"Angelus","place":{"x":120,"y":320},"first_noon":700},{"name":"Bede","place":{"x":270,"y":100},"first_noon":700},{"name":"Cherry","place":{"x":320,"y":485},"first_noon":720},{"name":"Denby","place":{"x":480,"y":150},"first_noon":730},{"name":"Esk","place":{"x":715,"y":330},"first_noon":990},{"name":"Frome","place":{"x":760,"y":145},"first_noon":960},{"name":"Gnomon","place":{"x":860,"y":445},"first_noon":1020}],"ridges":[{"from":{"x":460,"y":280},"to":{"x":610,"y":400}},{"from":{"x":610,"y":400},"to":{"x":725,"y":520}}]}}
{"hint":"Deepdene hears you 1h 40m after Ayle. One way to par passes up Monday's lowest “Ring now” by 2h 09m.","way":[705,930,1065,1290,1290],"valley":{"tower":{"x":230,"y":390},"villages":[{"name":"Ayle","place":{"x":155,"y":165},"first_noon":60},{"name":"Brindle","place":{"x":390,"y":145},"first_noon":970},{"name":"Chime","place":{"x":785,"y":460},"first_noon":550},{"name":"Deepdene","place":{"x":800,"y":105},"first_noon":1340}],"ridges":[{"from":{"x":980,"y":245},"to":{"x":825,"y":260}},{"from":{"x":825,"y":260},"to":{"x":665,"y":345}},{"from":{"x":665,"y":345},"to":{"x":490,"y":365}},{"from":{"x":590,"y":30},"to":{"x":590,"y":150}}]}}
{"hint":"Audley hears you 1h 02m after Enstone. One way to par gathers the noons near 23:00.","way":[630,780,1110,1155,60],"valley":{"tower":{"x":525,"y":365},"villages":[{"name":"Audley","place":{"x":135,"y":115},"first_noon":320},{"name":"Bisley","place":{"x":155,"y":320},"first_noon":460},{"name":"Combe","place":{"x":275,"y":480},"first_noon":470},{"name":"Dunlin","place":{"x":410,"y":115},"first_noon":500},{"name":"Enstone","place":{"x":725,"y":445},"first_noon":100},{"name":"Farthing","place":{"x":890,"y":135},"first_noon":670}],"ridges":[{"from":{"x":630,"y":30},"to":{"x":595,"y":155}}]}}
{"hint":"Attle can't hear you. One way to par gathers the noons near 14:30.","way":[525,705,885,735,1335],"valley":{"tower":{"x":700,"y":185},"villages":[{"name":"Attle","place":{"x":150,"y":435},"first_noon":790},{"name":"Blythe","place":{"x":210,"y":135},"first_noon":560},{"name":"Combe","place":{"x":885,"y":465},"first_noon":250}],"ridges":[{"from":{"x":670,"y":545},"to":{"x":560,"y":385}},{"from":{"x":560,"y":385},"to":{"x":515,"y":200}}]}}
{"hint":"Cowslip hears you 27m after Dingle. One way to par passes up Tuesday's lowest “Ring now” by 33m.","way":[630,945,1110,1335,1290],"valley":{"tower":{"x":585,"y":115},"villages":[{"name":"Ayle","place":{"x":185,"y":170},"first_noon":250},{"name":"Briar","place":{"x":300,"y":315},"first_noon":590},{"name":"Cowslip","place":{"x":415,"y":490},"first_noon":470},{"name":"Dingle","place":{"x":605,"y":415},"first_noon":360},{"name":"Ebb","place":{"x":885,"y":160},"first_noon":580}],"ridges":[{"from":{"x":980,"y":315},"to":{"x":795,"y":250}},{"from":{"x":795,"y":250},"to":{"x":635,"y":270}}]}}
{"hint":"Ambry hears you 1h 23m after Ermine. One way to par gathers the noons near 23:30.","way":[660,990,1245,60,1335],"valley":{"tower":{"x":590,"y":475},"villages":[{"name":"Ambry","place":{"x":120,"y":135},"first_noon":590},{"name":"Burdock","place":{"x":130,"y":355},"first_noon":410},{"name":"Calder","place":{"x":290,"y":465},"first_noon":790},{"name":"Dovecote","place":{"x":380,"y":225},"first_noon":200},{"name":"Ermine","place":{"x":615,"y":225},"first_noon":130},{"name":"Foxley","place":{"x":865,"y":100},"first_noon":140},{"name":"Garth","place":{"x":890,"y":475},"first_noon":100}],"ridges":[{"from":{"x":980,"y":235},"to":{"x":825,"y":310}}]}}
{"hint":"Catkin and Durley can't hear you. One way to par passes up Monday's lowest “Ring now” by 57m.","way":[675,1110,1245,105,540],"valley":{"tower":{"x":350,"y":440},"villages":[{"name":"Acre","place":{"x":220,"y":125},"first_noon":340},{"name":"Bothy","place":{"x":675,"y":100},"first_noon":560},{"name":"Catkin","place":{"x":700,"y":465},"first_noon":30},{"name":"Durley","place":{"x":810,"y":245},"first_noon":980}],"ridges":[{"from":{"x":535,"y":545},"to":{"x":555,"y":405}},{"from":{"x":555,"y":405},"to":{"x":555,"y":285}}]}}
{"hint":"Avon hears you 57m after Chantry. One way to par passes up Monday's lowest “Ring now” by 2h 23m.","way":[390,600,975,1155,1320,1275],"valley":{"tower":{"x":585,"y":410},"villages":[{"name":"Avon","place":{"x":145,"y":285},"first_noon":750},{"name":"Briar","place":{"x":240,"y":445},"first_noon":110},{"name":"Chantry","place":{"x":405,"y":265},"first_noon":390},{"name":"Draycot","place":{"x":715,"y":115},"first_noon":170},{"name":"Eden","place":{"x":875,"y":255},"first_noon":1040},{"name":"Fallow","place":{"x":890,"y":450},"first_noon":220}],"ridges":[{"from":{"x":435,"y":30},"to":{"x":510,"y":180}},{"from":{"x":510,"y":180},"to":{"x":605,"y":285}}]}}
{"hint":"Anstey hears you 1h 55m after Bodkin. One way to par gathers the noons near 22:30.","way":[675,585,675,1065,1260,60],"valley":{"tower":{"x":850,"y":200},"villages":[{"name":"Anstey","place":{"x":175,"y":105},"first_noon":880},{"name":"Bodkin","place":{"x":630,"y":190},"first_noon":870},{"name":"Compline","place":{"x":690,"y":465},"first_noon":400}],"ridges":[{"from":{"x":20,"y":355},"to":{"x":190,"y":370}},{"from":{"x":190,"y":370},"to":{"x":330,"y":315}},{"from":{"x":330,"y":315},"to":{"x":520,"y":275}},{"from":{"x":525,"y":545},"to":{"x":575,"y":365}}]}}
{"hint":"Chantry can't hear you. One way to par passes up Monday's lowest “Ring now” by 1h 15m.","way":[1275,1140,795,1020,210,1140],"valley":{"tower":{"x":655,"y":115},"villages":[{"name":"Ambry","place":{"x":125,"y":315},"first_noon":970},{"name":"Barrow","place":{"x":145,"y":110},"first_noon":900},{"name":"Chantry","place":{"x":250,"y":485},"first_noon":950},{"name":"Dyke","place":{"x":590,"y":430},"first_noon":130},{"name":"Enstone","place":{"x":890,"y":315},"first_noon":840}],"ridges":[{"from":{"x":455,"y":545},"to":{"x":445,"y":400}},{"from":{"x":445,"y":400},"to":{"x":435,"y":240}}]}}
{"hint":"Bourne hears you 1h 37m after Deepdene. One way to par passes up Monday's lowest “Ring now” by 2h 28m.","way":[630,840,735,1395,1035,1230],"valley":{"tower":{"x":670,"y":365},"villages":[{"name":"Avon","place":{"x":120,"y":415},"first_noon":220},{"name":"Bourne","place":{"x":135,"y":155},"first_noon":1370},{"name":"Croft","place":{"x":280,"y":305},"first_noon":550},{"name":"Deepdene","place":{"x":505,"y":455},"first_noon":190},{"name":"Eddy","place":{"x":645,"y":170},"first_noon":960},{"name":"Ford","place":{"x":840,"y":455},"first_noon":520},{"name":"Gawsby","place":{"x":870,"y":135},"first_noon":1000}],"ridges":[{"from":{"x":415,"y":30},"to":{"x":405,"y":205}}]}}
{"hint":"Downe hears you 20m after Bourne. One way to par passes up Monday's lowest “Ring now” by 35m.","way":[480,630,915,1140,1335,1290],"valley":{"tower":{"x":455,"y":175},"villages":[{"name":"Asgarth","place":{"x":120,"y":115},"first_noon":1410},{"name":"Bourne","place":{"x":170,"y":295},"first_noon":400},{"name":"Chime","place":{"x":325,"y":465},"first_noon":420},{"name":"Downe","place":{"x":840,"y":120},"first_noon":920}],"ridges":[{"from":{"x":425,"y":545},"to":{"x":525,"y":400}},{"from":{"x":525,"y":400},"to":{"x":570,"y":230}}]}}
{"hint":"Bodkin can't hear you. One way to par passes up Tuesday's lowest “Ring now” by 1h 52m.","way":[990,1365,1425,1155,1110,1305],"valley":{"tower":{"x":675,"y":270},"villages":[{"name":"Aspen","place":{"x":125,"y":115},"first_noon":590},{"name":"Bodkin","place":{"x":175,"y":480},"first_noon":1140},{"name":"Chalk","place":{"x":280,"y":225},"first_noon":550},{"name":"Dipper","place":{"x":515,"y":105},"first_noon":650},{"name":"Echo","place":{"x":625,"y":485},"first_noon":700},{"name":"Ford","place":{"x":855,"y":315},"first_noon":490}],"ridges":[{"from":{"x":295,"y":545},"to":{"x":360,"y":430}},{"from":{"x":360,"y":430},"to":{"x":480,"y":300}}]}}
{"hint":"Crowle hears no bell but yours. One way to par gathers the noons near 16:00.","way":[360,495,510,780,960,1335],"valley":{"tower":{"x":640,"y":170},"villages":[{"name":"Arden","place":{"x":175,"y":390},"first_noon":760},{"name":"Bracken","place":{"x":185,"y":140},"first_noon":420},{"name":"Crowle","place":{"x":785,"y":480},"first_noon":90}],"ridges":[{"from":{"x":635,"y":545},"to":{"x":575,"y":385}},{"from":{"x":575,"y":385},"to":{"x":560,"y":240}}]}}
{"hint":"Acre hears you 2h 07m after Draycot. One way to par gathers the noons near 23:00.","way":[660,660,1035,1245,1275,1350],"valley":{"tower":{"x":790,"y":415},"villages":[{"name":"Acre","place":{"x":120,"y":160},"first_noon":300},{"name":"Bewley","place":{"x":130,"y":360},"first_noon":700},{"name":"Corfe","place":{"x":300,"y":280},"first_noon":590},{"name":"Draycot","place":{"x":585,"y":455},"first_noon":880},{"name":"Enstone","place":{"x":710,"y":115},"first_noon":390}],"ridges":[{"from":{"x":390,"y":30},"to":{"x":450,"y":140}},{"from":{"x":450,"y":140},"to":{"x":540,"y":285}}]}}
{"hint":"Ebb and Ghyll can't hear you. One way to par passes up Tuesday's lowest “Ring now” by 57m.","way":[930,60,1065,1140,345,1230],"valley":{"tower":{"x":275,"y":305},"villages":[{"name":"Arden","place":{"x":120,"y":425},"first_noon":380},{"name":"Barrow","place":{"x":200,"y":105},"first_noon":600},{"name":"Croft","place":{"x":375,"y":485},"first_noon":1280},{"name":"Durley","place":{"x":415,"y":135},"first_noon":650},{"name":"Ebb","place":{"x":745,"y":215},"first_noon":950},{"name":"Fallow","place":{"x":745,"y":485},"first_noon":1020},{"name":"Ghyll","place":{"x":890,"y":360},"first_noon":870}],"ridges":[{"from":{"x":625,"y":30},"to":{"x":545,"y":210}},{"from":{"x":545,"y":210},"to":{"x":465,"y":340}}]}}
{"hint":"Chalk hears no bell but yours. One way to par gathers the noons near 22:30.","way":[645,825,990,1155,1290,1350],"valley":{"tower":{"x":815,"y":345},"villages":[{"name":"Aston","place":{"x":185,"y":105},"first_noon":740},{"name":"Bracken","place":{"x":420,"y":105},"first_noon":580},{"name":"Chalk","place":{"x":505,"y":465},"first_noon":380},{"name":"Damson","place":{"x":855,"y":155},"first_noon":390}],"ridges":[{"from":{"x":710,"y":355},"to":{"x":550,"y":330}},{"from":{"x":550,"y":330},"to":{"x":410,"y":320}},{"from":{"x":410,"y":320},"to":{"x":235,"y":245}}]}}
{"hint":"Fold hears you 57m after Copse. One way to par gathers the noons near 23:00.","way":[285,630,720,1050,1290,60],"valley":{"tower":{"x":430,"y":330},"villages":[{"name":"Ambry","place":{"x":195,"y":360},"first_noon":600},{"name":"Birch","place":{"x":245,"y":155},"first_noon":730},{"name":"Copse","place":{"x":475,"y":115},"first_noon":540},{"name":"Dingle","place":{"x":610,"y":480},"first_noon":90},{"name":"Edge","place":{"x":735,"y":145},"first_noon":1030},{"name":"Fold","place":{"x":860,"y":455},"first_noon":1400}],"ridges":[{"from":{"x":980,"y":160},"to":{"x":820,"y":260}},{"from":{"x":820,"y":260},"to":{"x":625,"y":275}},{"from":{"x":625,"y":275},"to":{"x":505,"y":320}}]}}
{"hint":"Bourne and Corfe can't hear you. One way to par gathers the noons near 23:30.","way":[1185,990,600,540,660,570],"valley":{"tower":{"x":155,"y":265},"villages":[{"name":"Appleby","place":{"x":380,"y":435},"first_noon":210},{"name":"Bourne","place":{"x":525,"y":135},"first_noon":930},{"name":"Corfe","place":{"x":845,"y":335},"first_noon":60}],"ridges":[{"from":{"x":355,"y":30},"to":{"x":310,"y":180}},{"from":{"x":310,"y":180},"to":{"x":265,"y":305}}]}}
{"hint":"Elder hears you 1h 26m after Arkle. One way to par gathers the noons near 23:00.","way":[720,885,1005,1170,1320,1365],"valley":{"tower":{"x":335,"y":370},"villages":[{"name":"Arkle","place":{"x":135,"y":420},"first_noon":390},{"name":"Bampton","place":{"x":340,"y":110},"first_noon":410},{"name":"Culver","place":{"x":670,"y":305},"first_noon":810},{"name":"Dray","place":{"x":750,"y":480},"first_noon":900},{"name":"Elder","place":{"x":855,"y":195},"first_noon":710}],"ridges":[{"from":{"x":580,"y":30},"to":{"x":515,"y":165}},{"from":{"x":515,"y":165},"to":{"x":420,"y":285}}]}}
{"hint":"Gnomon hears you 52m after Deepdene. One way to par passes up Tuesday's lowest “Ring now” by 1h 35m.","way":[240,630,900,1185,1320,1305],"valley":{"tower":{"x":460,"y":370},"villages":[{"name":"Ashby","place":{"x":115,"y":115},"first_noon":1430},{"name":"Briar","place":{"x":120,"y":320},"first_noon":220},{"name":"Crowle","place":{"x":255,"y":480},"first_noon":1030},{"name":"Deepdene","place":{"x":550,"y":165},"first_noon":690},{"name":"Elder","place":{"x":655,"y":485},"first_noon":260},{"name":"Fell","place":{"x":760,"y":120},"first_noon":1220},{"name":"Gnomon","place":{"x":880,"y":270},"first_noon":810}],"ridges":[{"from":{"x":335,"y":30},"to":{"x":320,"y":190}}]}}
{"hint":"Arkle and Burdock can't hear you. One way to par passes up Tuesday's lowest “Ring now” by 38m.","way":[645,585,435,60,1395,945],"valley":{"tower":{"x":760,"y":365},"villages":[{"name":"Arkle","place":{"x":125,"y":475},"first_noon":860},{"name":"Burdock","place":{"x":130,"y":275},"first_noon":140},{"name":"Carol","place":{"x":280,"y":160},"first_noon":250},{"name":"Dingle","place":{"x":825,"y":145},"first_noon":1090}],"ridges":[{"from":{"x":290,"y":545},"to":{"x":360,"y":365}},{"from":{"x":360,"y":365},"to":{"x":450,"y":265}},{"from":{"x":570,"y":30},"to":{"x":585,"y":230}}]}}
{"hint":"Fell hears you 1h 07m after Bothy. One way to par passes up Monday's lowest “Ring now” by 57m.","way":[120,675,900,1125,1155,150],"valley":{"tower":{"x":370,"y":405},"villages":[{"name":"Ashby","place":{"x":110,"y":120},"first_noon":220},{"name":"Bothy","place":{"x":160,"y":470},"first_noon":1190},{"name":"Clapper","place":{"x":310,"y":185},"first_noon":330},{"name":"Drift","place":{"x":735,"y":475},"first_noon":430},{"name":"Esk","place":{"x":740,"y":290},"first_noon":1250},{"name":"Fell","place":{"x":750,"y":100},"first_noon":530}],"ridges":[{"from":{"x":580,"y":30},"to":{"x":505,"y":180}}]}}
{"hint":"Compline hears you 2h 05m after Bodkin. One way to par gathers the noons near 22:00.","way":[225,750,870,1095,1245,60],"valley":{"tower":{"x":155,"y":205},"villages":[{"name":"Audley","place":{"x":365,"y":465},"first_noon":340},{"name":"Bodkin","place":{"x":385,"y":235},"first_noon":620},{"name":"Compline","place":{"x":885,"y":175},"first_noon":470}],"ridges":[{"from":{"x":655,"y":545},"to":{"x":650,"y":390}},{"from":{"x":650,"y":390},"to":{"x":565,"y":250}}]}}
{"hint":"Bisley can't hear you. One way to par passes up Tuesday's lowest “Ring now” by 1h 31m.","way":[975,1020,825,1395,900,1410],"valley":{"tower":{"x":295,"y":430},"villages":[{"name":"Ambry","place":{"x":110,"y":480},"first_noon":480},{"name":"Bisley","place":{"x":150,"y":140},"first_noon":840},{"name":"Cobble","place":{"x":590,"y":470},"first_noon":540},{"name":"Drove","place":{"x":660,"y":200},"first_noon":690},{"name":"Eddy","place":{"x":850,"y":115},"first_noon":650}],"ridges":[{"from":{"x":20,"y":355},"to":{"x":140,"y":300}},{"from":{"x":140,"y":300},"to":{"x":310,"y":230}},{"from":{"x":310,"y":230},"to":{"x":450,"y":205}}]}}
{"hint":"Attle hears you 1h 14m after Fern. One way to par passes up Monday's lowest “Ring now” by 5h 13m.","way":[420,825,870,1290,1320,1320],"valley":{"tower":{"x":550,"y":340},"villages":[{"name":"Attle","place":{"x":115,"y":105},"first_noon":270},{"name":"Brindle","place":{"x":165,"y":460},"first_noon":140},{"name":"Crowle","place":{"x":370,"y":145},"first_noon":550},{"name":"Draycot","place":{"x":380,"y":480},"first_noon":220},{"name":"Etal","place":{"x":670,"y":155},"first_noon":1130},{"name":"Fern","place":{"x":725,"y":435},"first_noon":350},{"name":"Greave","place":{"x":865,"y":275},"first_noon":830}],"ridges":[{"from":{"x":20,"y":195},"to":{"x":170,"y":210}},{"from":{"x":170,"y":210},"to":{"x":305,"y":310}},{"from":{"x":305,"y":310},"to":{"x":450,"y":325}}]}}
