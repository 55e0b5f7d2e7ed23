f09ffd60 {"mode":"friends","rivals_seed":164208536,"game":{"card":{"is_solo":false,"rounds":[],"starter":"gold"},"perch":"apple","yard":{"branches":[{"center":{"x":490,"y":235},"radius":5.6,"worth":1},{"center":{"x":720,"y":290},"radius":5.2,"worth":2},{"center":{"x":590,"y":440},"radius":4.8,"worth":3}],"snakes":[{"body":{"branches":[{"center":{"x":490,"y":235},"radius":5.6,"worth":1},{"center":{"x":720,"y":290},"radius":5.2,"worth":2},{"center":{"x":590,"y":440},"radius":4.8,"worth":3}],"beads":[{"x":597.4094875508627,"y":417.56326072021517},{"x":597.4095298158987,"y":422.5632607200365},{"x":597.4095765952546,"y":427.56326071981766},{"x":597.4096002094449,"y":432.56326071976196},{"x":597.4096038049942,"y":437.5632457134509},{"x":597.3662171255861,"y":442.56492613725},{"x":594.2936974530835,"y":446.51184789727705},{"x":589.4568461186302,"y":447.7810657296176},{"x":584.8429952572137,"y":445.8519486509878},{"x":582.3488732835589,"y":441.5166614536095},{"x":583.0008844766629,"y":436.55727068501176},{"x":586.5319062680048,"y":433.0134178025303},{"x":591.4905352809528,"y":432.34374038759165},{"x":595.8368416059061,"y":434.8259023663803},{"x":597.7799115720328,"y":439.44055538612014},{"x":596.5156400122327,"y":444.28794093946607},{"x":592.5693429168755,"y":447.364677818548},{"x":587.5614259223926,"y":447.40900510570725},{"x":583.5601985526263,"y":444.4010183671732},{"x":582.2114299860258,"y":439.57788309789044},{"x":584.0726901478954,"y":434.9297931089758},{"x":586.2089374288378,"y":430.4094770401919},{"x":588.3599276364256,"y":425.89580435274655},{"x":590.5241681881988,"y":421.38847001427234},{"x":592.704745426989,"y":416.8890163914499},{"x":594.9039179564589,"y":412.39862217902794},{"x":597.1186159405269,"y":407.9158648981483},{"x":599.3481592130873,"y":403.440472535912},{"x":601.5919951295597,"y":398.97222899053384},{"x":603.8514412988169,"y":394.5118587135152},{"x":606.127104048987,"y":390.05974022377256},{"x":608.4209676350167,"y":385.61697195957163},{"x":610.731927666193,"y":381.1830732777929},{"x":613.5389117771346,"y":377.0221992006917},{"x":618.5324808060993,"y":376.88988146775563},{"x":622.5940587487707,"y":373.9703700280537},{"x":625.0728968535055,"y":369.62841512731177},{"x":627.7178965908417,"y":365.38530584405527},{"x":630.5385592313124,"y":361.25688456347314},{"x":633.560089865753,"y":357.273123448081},{"x":636.8139658131864,"y":353.4767652065284}]},"rope":{"beads":[{"at":{"x":597.4094875508627,"y":417.56326072021517},"was":{"x":597.4094864757684,"y":417.56326072020585},"velocity":{"x":0.002064180953311734,"y":1.7898855730891228e-8}},{"at":{"x":597.4095298158987,"y":422.5632607200365},"was":{"x":597.4095291364754,"y":422.5632607200239},"velocity":{"x":0.001304492834606208,"y":2.4228938855230808e-8}},{"at":{"x":597.4095765952546,"y":427.56326071981766},"was":{"x":597.4095759636888,"y":427.5632607198046},"velocity":{"x":0.0012126064393669367,"y":2.510205376893282e-8}},{"at":{"x":597.4096002094449,"y":432.56326071976196},"was":{"x":597.4095999287342,"y":432.5632607197472},"velocity":{"x":0.0005389644502429292,"y":2.837623469531536e-8}},{"at":{"x":597.4096038049942,"y":437.5632457134509},"was":{"x":597.4096038049942,"y":437.5632457134509},"velocity":{"x":0,"y":0}},{"at":{"x":597.3662171255861,"y":442.56492613725},"was":{"x":597.3662171255861,"y":442.56492613725},"velocity":{"x":0,"y":0}},{"at":{"x":594.2936974530835,"y":446.51184789727705},"was":{"x":594.2936974530835,"y":446.5118478972771},"velocity":{"x":0,"y":-1.0913936421275139e-10}},{"at":{"x":589.4568461186302,"y":447.7810657296176},"was":{"x":589.4568461186302,"y":447.7810657296176},"velocity":{"x":0,"y":0}},{"at":{"x":584.8429952572137,"y":445.8519486509878},"was":{"x":584.8429952572137,"y":445.85194865098777},"velocity":{"x":0,"y":1.0913936421275139e-10}},{"at":{"x":582.3488732835589,"y":441.5166614536095},"was":{"x":582.3488732835589,"y":441.5166614536095},"velocity":{"x":0,"y":0}},{"at":{"x":583.0008844766629,"y":436.55727068501176},"was":{"x":583.000884476663,"y":436.5572706850118},"velocity":{"x":-2.1827872842550278e-10,"y":-1.0913936421275139e-10}},{"at":{"x":586.5319062680048,"y":433.0134178025303},"was":{"x":586.531906268005,"y":433.0134178025305},"velocity":{"x":-2.1827872842550278e-10,"y":-4.3655745685100555e-10}},{"at":{"x":591.4905352809528,"y":432.34374038759165},"was":{"x":591.4905352809527,"y":432.3437403875923},"velocity":{"x":2.1827872842550278e-10,"y":-1.2005330063402653e-9}},{"at":{"x":595.8368416059061,"y":434.8259023663803},"was":{"x":595.8368416059052,"y":434.8259023663811},"velocity":{"x":1.7462298274040222e-9,"y":-1.5279510989785194e-9}},{"at":{"x":597.7799115720328,"y":439.44055538612014},"was":{"x":597.7799115720313,"y":439.44055538612025},"velocity":{"x":2.837623469531536e-9,"y":-2.1827872842550278e-10}},{"at":{"x":596.5156400122327,"y":444.28794093946607},"was":{"x":596.515640012235,"y":444.2879409394676},"velocity":{"x":-4.583853296935558e-9,"y":-2.9467628337442875e-9}},{"at":{"x":592.5693429168755,"y":447.364677818548},"was":{"x":592.5693429168736,"y":447.3646778185424},"velocity":{"x":3.7107383832335472e-9,"y":1.0695657692849636e-8}},{"at":{"x":587.5614259223926,"y":447.40900510570725},"was":{"x":587.5614259223936,"y":447.40900510570407},"velocity":{"x":-1.964508555829525e-9,"y":6.111804395914078e-9}},{"at":{"x":583.5601985526263,"y":444.4010183671732},"was":{"x":583.5601985526558,"y":444.40101836715303},"velocity":{"x":-5.675246939063072e-8,"y":3.874447429552674e-8}},{"at":{"x":582.2114299860258,"y":439.57788309789044},"was":{"x":582.2114299860989,"y":439.5778830978944},"velocity":{"x":-1.4035322237759829e-7,"y":-7.639755494892597e-9}},{"at":{"x":584.0726901478954,"y":434.9297931089758},"was":{"x":584.0726901478962,"y":434.92979310897647},"velocity":{"x":-1.5279510989785194e-9,"y":-1.3096723705530167e-9}},{"at":{"x":586.2089374288378,"y":430.4094770401919},"was":{"x":586.2089125527051,"y":430.40946563405237},"velocity":{"x":0.0477621747268131,"y":0.021899787934671622}},{"at":{"x":588.3599276364256,"y":425.89580435274655},"was":{"x":588.3600307424989,"y":425.8958539387075},"velocity":{"x":-0.19796366075752303,"y":-0.09520504499960225}},{"at":{"x":590.5241681881988,"y":421.38847001427234},"was":{"x":590.5241313676933,"y":421.38845241579014},"velocity":{"x":0.07069537066854537,"y":0.0337890858281753}},{"at":{"x":592.704745426989,"y":416.8890163914499},"was":{"x":592.7048070612776,"y":416.8890465085569},"velocity":{"x":-0.11833783413749188,"y":-0.0578248453894048}},{"at":{"x":594.9039179564589,"y":412.39862217902794},"was":{"x":594.9039011618567,"y":412.3986138864134},"velocity":{"x":0.03224563639378175,"y":0.015921819940558635}},{"at":{"x":597.1186159405269,"y":407.9158648981483},"was":{"x":597.1185919260315,"y":407.9158530385711},"velocity":{"x":0.04610783107636962,"y":0.02277038827742217}},{"at":{"x":599.3481592130873,"y":403.440472535912},"was":{"x":599.3481577045136,"y":403.44047188836817},"velocity":{"x":0.0028964615921722725,"y":0.0012432842049747705}},{"at":{"x":601.5919951295597,"y":398.97222899053384},"was":{"x":601.5919271574935,"y":398.9721949673653},"velocity":{"x":0.13050636705884244,"y":0.06532448362122523}},{"at":{"x":603.8514412988169,"y":394.5118587135152},"was":{"x":603.851410171346,"y":394.51184335454053},"velocity":{"x":0.059764744219137356,"y":0.029489231383195147}},{"at":{"x":606.127104048987,"y":390.05974022377256},"was":{"x":606.1271124224472,"y":390.0597450556005},"velocity":{"x":-0.01607704361958895,"y":-0.009277109638787806}},{"at":{"x":608.4209676350167,"y":385.61697195957163},"was":{"x":608.421024824369,"y":385.6170019960728},"velocity":{"x":-0.1098035564791644,"y":-0.057670082278491464}},{"at":{"x":610.731927666193,"y":381.1830732777929},"was":{"x":610.7318573168861,"y":381.18303684346074},"velocity":{"x":0.13507066913007293,"y":0.06995391777309123}},{"at":{"x":613.5389117771346,"y":377.0221992006917},"was":{"x":613.5388082994917,"y":377.02214025894284},"velocity":{"x":0.1986770742223598,"y":0.1131681578408461}},{"at":{"x":618.5324808060993,"y":376.88988146775563},"was":{"x":618.5323777371826,"y":376.889822593045},"velocity":{"x":0.19789232006587554,"y":0.11303944444080116}},{"at":{"x":622.5940587487707,"y":373.9703700280537},"was":{"x":622.5939556848899,"y":373.97031119849163},"velocity":{"x":0.1978826511913212,"y":0.11295275919110281}},{"at":{"x":625.0728968535055,"y":369.62841512731177},"was":{"x":625.0729385778068,"y":369.62844013817283},"velocity":{"x":-0.08011065838218201,"y":-0.048020853246271145}},{"at":{"x":627.7178965908417,"y":365.38530584405527},"was":{"x":627.7179562519065,"y":365.3853420360982},"velocity":{"x":-0.11454924424469937,"y":-0.0694887224744889}},{"at":{"x":630.5385592313124,"y":361.25688456347314},"was":{"x":630.5384276055662,"y":361.25679006905546},"velocity":{"x":0.25272143277106807,"y":0.18142928194720298}},{"at":{"x":633.560089865753,"y":357.273123448081},"was":{"x":633.5600106160854,"y":357.27306867946453},"velocity":{"x":0.1521593617508188,"y":0.10515574358578306}},{"at":{"x":636.8139658131864,"y":353.4767652065284},"was":{"x":636.8140661117158,"y":353.4768645955135},"velocity":{"x":-0.19257317631854676,"y":-0.1908268514307565}}]},"state":"asleep","refused_moves":0,"velocity":{"x":-0.02053166533705387,"y":-0.02526211007546094}},{"body":{"branches":[{"center":{"x":490,"y":235},"radius":5.6,"worth":1},{"center":{"x":720,"y":290},"radius":5.2,"worth":2},{"center":{"x":590,"y":440},"radius":4.8,"worth":3}],"beads":[{"x":615.8215234208676,"y":368.8344226964206},{"x":618.8520763822662,"y":364.8567163669421},{"x":621.914341368256,"y":360.90418133802194},{"x":625.0025658632646,"y":356.97189581141873},{"x":628.1245653126861,"y":353.0663715907039},{"x":631.2810891278187,"y":349.1887265424448},{"x":634.87589641775,"y":345.7132003060849},{"x":638.499184318717,"y":342.2676546622028},{"x":642.1554557291447,"y":338.85712986770875},{"x":645.8450817016287,"y":335.48271729909567},{"x":649.56828104385,"y":332.1453850325422},{"x":653.3265448621835,"y":328.84758984939555},{"x":657.1184235738531,"y":325.5885016584167},{"x":660.9423520248886,"y":322.36707787346114},{"x":664.802015373484,"y":319.1885563876814},{"x":668.6924739609019,"y":316.0478029779274},{"x":672.6191598087919,"y":312.9524615996724},{"x":676.5774737896536,"y":309.89767021041814},{"x":680.5690962041988,"y":306.8865324687494},{"x":684.5946867289125,"y":303.92095985509604},{"x":688.655074807532,"y":301.00321266750575},{"x":692.7509361575588,"y":298.135474917769},{"x":696.8806291476405,"y":295.3166744981087},{"x":701.047063503897,"y":292.55247031705903},{"x":705.2475264054201,"y":289.8402550943921},{"x":709.4827289909241,"y":287.18261345943745},{"x":713.7526873657849,"y":284.58118010828383},{"x":718.0582752294084,"y":282.0332122624891},{"x":723.0485822160133,"y":282.38776332629067},{"x":726.9039132900732,"y":285.5755247424244},{"x":728.1896536434605,"y":290.4117951580196},{"x":726.4262195127695,"y":295.09349634928907},{"x":722.2716177278478,"y":297.87907065897286},{"x":717.2723057155953,"y":297.7330255783512},{"x":713.2880245438571,"y":294.7105610680612},{"x":711.800246638094,"y":289.93640120719886},{"x":711.8336548509071,"y":284.93646356665295},{"x":711.868739481013,"y":279.93658666089186},{"x":711.8965000440116,"y":274.9366637264397},{"x":711.9347817073253,"y":269.9368102770979},{"x":711.9863428526443,"y":264.93707613923755}]},"rope":{"beads":[{"at":{"x":615.8215234208676,"y":368.8344226964206},"was":{"x":615.8214203560967,"y":368.83436386977337},"velocity":{"x":0.19788436009548604,"y":0.11294716263364535}},{"at":{"x":618.8520763822662,"y":364.8567163669421},"was":{"x":618.8520382563108,"y":364.8567069454667},"velocity":{"x":0.07320183431147598,"y":0.018089232762577012}},{"at":{"x":621.914341368256,"y":360.90418133802194},"was":{"x":621.9142980780774,"y":360.90416791562944},"velocity":{"x":0.0831171429308597,"y":0.025770993597689085}},{"at":{"x":625.0025658632646,"y":356.97189581141873},"was":{"x":625.0026070237187,"y":356.97194871398756},"velocity":{"x":-0.07902807185018901,"y":-0.10157293214433594}},{"at":{"x":628.1245653126861,"y":353.0663715907039},"was":{"x":628.1244923904767,"y":353.06633330050323},"velocity":{"x":0.1400106419896474,"y":0.07351718530117068}},{"at":{"x":631.2810891278187,"y":349.1887265424448},"was":{"x":631.2811894263435,"y":349.1888259314264},"velocity":{"x":-0.19257316758739762,"y":-0.19082684466411592}},{"at":{"x":634.87589641775,"y":345.7132003060849},"was":{"x":634.8759958166149,"y":345.713302658219},"velocity":{"x":-0.19084582061623223,"y":-0.19651609745778842}},{"at":{"x":638.499184318717,"y":342.2676546622028},"was":{"x":638.4993417569734,"y":342.2678180488137},"velocity":{"x":-0.3022814523865236,"y":-0.313702292914968}},{"at":{"x":642.1554557291447,"y":338.85712986770875},"was":{"x":642.1554951328213,"y":338.85716671904396},"velocity":{"x":-0.07565505911770742,"y":-0.07075456360325916}},{"at":{"x":645.8450817016287,"y":335.48271729909567},"was":{"x":645.8451504752957,"y":335.4827862642301},"velocity":{"x":-0.13204544055042788,"y":-0.13241305816336535}},{"at":{"x":649.56828104385,"y":332.1453850325422},"was":{"x":649.5684071158594,"y":332.14551792202127},"velocity":{"x":-0.24205825800891034,"y":-0.2551477997985785}},{"at":{"x":653.3265448621835,"y":328.84758984939555},"was":{"x":653.3265522329278,"y":328.8475874682902},"velocity":{"x":-0.014151829163893126,"y":0.004571722238324583}},{"at":{"x":657.1184235738531,"y":325.5885016584167},"was":{"x":657.1184594412824,"y":325.5885324328926},"velocity":{"x":-0.06886546434543561,"y":-0.05908699367864756}},{"at":{"x":660.9423520248886,"y":322.36707787346114},"was":{"x":660.9423618299152,"y":322.36707771137924},"velocity":{"x":-0.01882565105916001,"y":0.000311197254632134}},{"at":{"x":664.802015373484,"y":319.1885563876814},"was":{"x":664.8020322298441,"y":319.18856478814195},"velocity":{"x":-0.03236421151086688,"y":-0.016128884271893185}},{"at":{"x":668.6924739609019,"y":316.0478029779274},"was":{"x":668.6924643390089,"y":316.0477785801264},"velocity":{"x":0.018474034586688504,"y":0.04684377789089922}},{"at":{"x":672.6191598087919,"y":312.9524615996724},"was":{"x":672.6190867616067,"y":312.9523567436639},"velocity":{"x":0.14025059557752684,"y":0.20132353627559496}},{"at":{"x":676.5774737896536,"y":309.89767021041814},"was":{"x":676.5772739728047,"y":309.897401096785},"velocity":{"x":0.38364834981621243,"y":0.516698175597412}},{"at":{"x":680.5690962041988,"y":306.8865324687494},"was":{"x":680.5690226237764,"y":306.88643070377077},"velocity":{"x":0.14127441099844873,"y":0.19538875898433616}},{"at":{"x":684.5946867289125,"y":303.92095985509604},"was":{"x":684.5946550468312,"y":303.9209149655062},"velocity":{"x":0.06082959604100324,"y":0.08618801250122488}},{"at":{"x":688.655074807532,"y":301.00321266750575},"was":{"x":688.6550791697085,"y":301.0032179383889},"velocity":{"x":-0.008375379038625397,"y":-0.01012009564874461}},{"at":{"x":692.7509361575588,"y":298.135474917769},"was":{"x":692.7509380194482,"y":298.1354766176183},"velocity":{"x":-0.0035748275695368648,"y":-0.0032637106414767914}},{"at":{"x":696.8806291476405,"y":295.3166744981087},"was":{"x":696.880671794943,"y":295.3167359517247},"velocity":{"x":-0.08188282081391662,"y":-0.1179909427446546}},{"at":{"x":701.047063503897,"y":292.55247031705903},"was":{"x":701.0470967640053,"y":292.55251762162305},"velocity":{"x":-0.06385940803738777,"y":-0.09082476291951025}},{"at":{"x":705.2475264054201,"y":289.8402550943921},"was":{"x":705.2474791750458,"y":289.840177745747},"velocity":{"x":0.0906823186960537,"y":0.1485093986048014}},{"at":{"x":709.4827289909241,"y":287.18261345943745},"was":{"x":709.4826570280579,"y":287.18249669763594},"velocity":{"x":0.1381687030516332,"y":0.22418265889427857}},{"at":{"x":713.7526873657849,"y":284.58118010828383},"was":{"x":713.7527360853228,"y":284.581261443245},"velocity":{"x":-0.09354151268780697,"y":-0.15616312546626432}},{"at":{"x":718.0582752294084,"y":282.0332122624891},"was":{"x":718.0582752294296,"y":282.0332122625758},"velocity":{"x":-4.0599843487143517e-8,"y":-1.6643753042444587e-7}},{"at":{"x":723.0485822160133,"y":282.38776332629067},"was":{"x":723.0485822160014,"y":282.3877633263204},"velocity":{"x":2.291926648467779e-8,"y":-5.7079887483268976e-8}},{"at":{"x":726.9039132900732,"y":285.5755247424244},"was":{"x":726.9039132900708,"y":285.57552474242596},"velocity":{"x":4.583853296935558e-9,"y":-2.9467628337442875e-9}},{"at":{"x":728.1896536434605,"y":290.4117951580196},"was":{"x":728.1896536434463,"y":290.41179515801883},"velocity":{"x":2.7284841053187847e-8,"y":1.418811734765768e-9}},{"at":{"x":726.4262195127695,"y":295.09349634928907},"was":{"x":726.4262195127637,"y":295.09349634928446},"velocity":{"x":1.1132215149700642e-8,"y":8.840288501232862e-9}},{"at":{"x":722.2716177278478,"y":297.87907065897286},"was":{"x":722.2716177278471,"y":297.8790706589705},"velocity":{"x":1.3096723705530167e-9,"y":4.583853296935558e-9}},{"at":{"x":717.2723057155953,"y":297.7330255783512},"was":{"x":717.2723057155953,"y":297.73302557835115},"velocity":{"x":0,"y":1.0913936421275139e-10}},{"at":{"x":713.2880245438571,"y":294.7105610680612},"was":{"x":713.2880245438565,"y":294.71056106806157},"velocity":{"x":1.0913936421275139e-9,"y":-6.548361852765083e-10}},{"at":{"x":711.800246638094,"y":289.93640120719886},"was":{"x":711.8002466380938,"y":289.93640120719886},"velocity":{"x":4.3655745685100555e-10,"y":0}},{"at":{"x":711.8336548509071,"y":284.93646356665295},"was":{"x":711.8339547059179,"y":284.9364654956643},"velocity":{"x":-0.5757216206984594,"y":-0.0037037018410046585}},{"at":{"x":711.868739481013,"y":279.93658666089186},"was":{"x":711.8694460523583,"y":279.93659146039954},"velocity":{"x":-1.3566169829573482,"y":-0.009215054742526263}},{"at":{"x":711.8965000440116,"y":274.9366637264397},"was":{"x":711.8972395791197,"y":274.93666870909414},"velocity":{"x":-1.4199074075440876,"y":-0.009566696535330266}},{"at":{"x":711.9347817073253,"y":269.9368102770979},"was":{"x":711.9351705536268,"y":269.9368125869555},"velocity":{"x":-0.7465848988067592,"y":-0.004434926631802227}},{"at":{"x":711.9863428526443,"y":264.93707613923755},"was":{"x":711.9868103135495,"y":264.937079260454},"velocity":{"x":-0.8975249381182948,"y":-0.0059927356414846145}}]},"state":"asleep","bite":{"snake":0,"bead":33},"refused_moves":0,"velocity":{"x":-0.14074917131507328,"y":0.034582065175677155}},{"body":{"branches":[{"center":{"x":490,"y":235},"radius":5.6,"worth":1},{"center":{"x":720,"y":290},"radius":5.2,"worth":2},{"center":{"x":590,"y":440},"radius":4.8,"worth":3}],"beads":[{"x":497.4859494609526,"y":243.1957648010059},{"x":492.48600736865166,"y":243.23284685688475},{"x":487.4854238477154,"y":243.2241660321375},{"x":483.33527322556205,"y":240.43520165697436},{"x":481.4381368686938,"y":235.8090115706304},{"x":482.4352154026338,"y":230.90927463698137},{"x":485.9894216546629,"y":227.39242079660283},{"x":490.8973556390654,"y":226.4372523809764},{"x":495.50064083471034,"y":228.3891792939502},{"x":498.24851650992633,"y":232.5664890824878},{"x":498.208101567394,"y":237.5665285230071},{"x":495.39277913208696,"y":241.69909943556814},{"x":490.75441648894054,"y":243.56684631396016},{"x":485.8610956761307,"y":242.53853241688452},{"x":482.36687185551637,"y":238.96173632769376},{"x":481.453099143989,"y":234.0458062233467},{"x":483.4285264983012,"y":229.45241169366398},{"x":487.4757191138733,"y":226.51633702179123},{"x":492.475686317073,"y":226.49822716458237},{"x":496.53812957693265,"y":229.41315280007967},{"x":498.5410262596335,"y":233.99457947488597},{"x":497.65670234385703,"y":238.9159812586327},{"x":494.1839670468273,"y":242.5136156243892},{"x":489.29685052275744,"y":243.5712064978888},{"x":484.64746294224057,"y":241.73129609821336},{"x":481.8074207005211,"y":237.61565375106906},{"x":481.7371375054352,"y":232.61565449277393},{"x":484.4604421321713,"y":228.4217556520744},{"x":489.0566390741314,"y":226.4518966891142},{"x":493.97190285311865,"y":227.37215707188153},{"x":497.54424699114287,"y":230.87152118362255},{"x":498.56574531317824,"y":235.76681629608248},{"x":496.6909501482118,"y":240.40288683327796},{"x":492.5533770594765,"y":243.21220223780992},{"x":487.55255731263134,"y":243.24439350691355},{"x":483.3794345658003,"y":240.48890822149284},{"x":481.44483178417147,"y":235.8769816418718},{"x":481.4594255640092,"y":230.8769136487679},{"x":481.4807385463972,"y":225.8769590732867},{"x":481.50587420740123,"y":220.87702225397163},{"x":481.52284769476563,"y":215.87705106405033}]},"rope":{"beads":[{"at":{"x":497.4859494609526,"y":243.1957648010059},"was":{"x":497.4859494609526,"y":243.1957648010059},"velocity":{"x":0,"y":0}},{"at":{"x":492.48600736865166,"y":243.23284685688475},"was":{"x":492.48600736865166,"y":243.23284685688475},"velocity":{"x":0,"y":0}},{"at":{"x":487.4854238477154,"y":243.2241660321375},"was":{"x":487.4854238477154,"y":243.2241660321375},"velocity":{"x":0,"y":0}},{"at":{"x":483.33527322556205,"y":240.43520165697436},"was":{"x":483.33527322556205,"y":240.43520165697436},"velocity":{"x":0,"y":0}},{"at":{"x":481.4381368686938,"y":235.8090115706304},"was":{"x":481.4381368686938,"y":235.8090115706304},"velocity":{"x":0,"y":0}},{"at":{"x":482.4352154026338,"y":230.90927463698137},"was":{"x":482.4352154026338,"y":230.90927463698137},"velocity":{"x":0,"y":0}},{"at":{"x":485.9894216546629,"y":227.39242079660283},"was":{"x":485.9894216546629,"y":227.39242079660283},"velocity":{"x":0,"y":0}},{"at":{"x":490.8973556390654,"y":226.4372523809764},"was":{"x":490.8973556390654,"y":226.43725238097633},"velocity":{"x":0,"y":1.0913936421275139e-10}},{"at":{"x":495.50064083471034,"y":228.3891792939502},"was":{"x":495.50064083471034,"y":228.3891792939502},"velocity":{"x":0,"y":0}},{"at":{"x":498.24851650992633,"y":232.5664890824878},"was":{"x":498.24851650992633,"y":232.5664890824878},"velocity":{"x":0,"y":0}},{"at":{"x":498.208101567394,"y":237.5665285230071},"was":{"x":498.208101567394,"y":237.5665285230071},"velocity":{"x":0,"y":0}},{"at":{"x":495.39277913208696,"y":241.69909943556814},"was":{"x":495.39277913208696,"y":241.69909943556814},"velocity":{"x":0,"y":0}},{"at":{"x":490.75441648894054,"y":243.56684631396016},"was":{"x":490.75441648894054,"y":243.56684631396016},"velocity":{"x":0,"y":0}},{"at":{"x":485.8610956761307,"y":242.53853241688452},"was":{"x":485.8610956761307,"y":242.53853241688452},"velocity":{"x":0,"y":0}},{"at":{"x":482.36687185551637,"y":238.96173632769376},"was":{"x":482.36687185551637,"y":238.96173632769376},"velocity":{"x":0,"y":0}},{"at":{"x":481.453099143989,"y":234.0458062233467},"was":{"x":481.453099143989,"y":234.0458062233467},"velocity":{"x":0,"y":0}},{"at":{"x":483.4285264983012,"y":229.45241169366398},"was":{"x":483.4285264983012,"y":229.45241169366398},"velocity":{"x":0,"y":0}},{"at":{"x":487.4757191138733,"y":226.51633702179123},"was":{"x":487.47571867185235,"y":226.51633641255768},"velocity":{"x":0.0008486802471452393,"y":0.0011697284207912162}},{"at":{"x":492.475686317073,"y":226.49822716458237},"was":{"x":492.4756858794672,"y":226.49822777439442},"velocity":{"x":0.0008402030653087422,"y":-0.0011708391321008094}},{"at":{"x":496.53812957693265,"y":229.41315280007967},"was":{"x":496.53812957693265,"y":229.41315280007967},"velocity":{"x":0,"y":0}},{"at":{"x":498.5410262596335,"y":233.99457947488597},"was":{"x":498.5410262596335,"y":233.99457947488597},"velocity":{"x":0,"y":0}},{"at":{"x":497.65670234385703,"y":238.9159812586327},"was":{"x":497.65670234385703,"y":238.9159812586327},"velocity":{"x":0,"y":0}},{"at":{"x":494.1839670468273,"y":242.5136156243892},"was":{"x":494.1839670468273,"y":242.5136156243892},"velocity":{"x":0,"y":0}},{"at":{"x":489.29685052275744,"y":243.5712064978888},"was":{"x":489.29685052275744,"y":243.5712064978888},"velocity":{"x":0,"y":0}},{"at":{"x":484.64746294224057,"y":241.73129609821336},"was":{"x":484.64746294224057,"y":241.73129609821336},"velocity":{"x":0,"y":0}},{"at":{"x":481.8074207005211,"y":237.61565375106906},"was":{"x":481.8074207005211,"y":237.61565375106906},"velocity":{"x":0,"y":0}},{"at":{"x":481.7371375054352,"y":232.61565449277393},"was":{"x":481.7371375054352,"y":232.61565449277393},"velocity":{"x":0,"y":0}},{"at":{"x":484.4604421321713,"y":228.4217556520744},"was":{"x":484.4604421321713,"y":228.4217556520744},"velocity":{"x":0,"y":0}},{"at":{"x":489.0566390741314,"y":226.4518966891142},"was":{"x":489.0566390741314,"y":226.4518966891142},"velocity":{"x":0,"y":0}},{"at":{"x":493.97190285311865,"y":227.37215707188153},"was":{"x":493.97190285311865,"y":227.37215707188153},"velocity":{"x":0,"y":0}},{"at":{"x":497.54424699114287,"y":230.87152118362255},"was":{"x":497.54424699114287,"y":230.87152118362255},"velocity":{"x":0,"y":0}},{"at":{"x":498.56574531317824,"y":235.76681629608248},"was":{"x":498.5657453131782,"y":235.76681629608248},"velocity":{"x":1.0913936421275139e-10,"y":0}},{"at":{"x":496.6909501482118,"y":240.40288683327796},"was":{"x":496.6909501482118,"y":240.40288683327796},"velocity":{"x":0,"y":0}},{"at":{"x":492.5533770594765,"y":243.21220223780992},"was":{"x":492.5533770594765,"y":243.21220223780992},"velocity":{"x":0,"y":0}},{"at":{"x":487.55255731263134,"y":243.24439350691355},"was":{"x":487.55255731263134,"y":243.24439350691353},"velocity":{"x":0,"y":5.4569682106375694e-11}},{"at":{"x":483.3794345658003,"y":240.48890822149284},"was":{"x":483.3794345658007,"y":240.4889082214925},"velocity":{"x":-7.639755494892597e-10,"y":6.548361852765083e-10}},{"at":{"x":481.44483178417147,"y":235.8769816418718},"was":{"x":481.44483178417164,"y":235.87698164187177},"velocity":{"x":-3.2741809263825417e-10,"y":5.4569682106375694e-11}},{"at":{"x":481.4594255640092,"y":230.8769136487679},"was":{"x":481.45972800236103,"y":230.87691441738298},"velocity":{"x":-0.5806816354743205,"y":-0.0014757409553567413}},{"at":{"x":481.4807385463972,"y":225.8769590732867},"was":{"x":481.4810683465706,"y":225.87695995861108},"velocity":{"x":-0.6332163329352625,"y":-0.0016998227874864824}},{"at":{"x":481.50587420740123,"y":220.87702225397163},"was":{"x":481.5060775913662,"y":220.87702250537646},"velocity":{"x":-0.39049721272022,"y":-0.00048269726903527044}},{"at":{"x":481.52284769476563,"y":215.87705106405033},"was":{"x":481.52313865689393,"y":215.87705161352628},"velocity":{"x":-0.55864728634333,"y":-0.0010549938087933697}}]},"state":"asleep","refused_moves":0,"velocity":{"x":-0.11457388333389021,"y":-0.0002243791768014947}}],"scores":[{"holder":{"branch":2},"branch":2,"worth":3,"coils":1},{"holder":{"snake":0},"branch":2,"worth":3,"coils":1},{"holder":{"branch":0},"branch":0,"worth":1,"coils":3}],"ticks_since_toss":2400,"ticks_since_landing":1913},"phase":"aiming","throwers":["gold","berry","gold"]},"news":"Gold’s snake scores 4: 1 for the branch, and 3 coils.","aims":[{"degrees":45,"power":26,"tumble":8},{"degrees":42,"power":66,"tumble":8}],"last_tosses":[{"degrees":45,"power":26,"tumble":8},{"degrees":42,"power":66,"tumble":8}]}