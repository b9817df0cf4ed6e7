# Seed 31788 with 33 rings, as commit a9f595b^ grew it. Each line is a node's x, y and health.
95.35965089186071 -57.88187315822367 burned
97.91121729067827 -53.28944820960855 burned
99.79495050405451 -48.51094794921211 burned
100.99843656544516 -43.5613748672495 burned
101.54557554783563 -38.432183372086996 burned
101.47686136219005 -33.14851837817334 burned
100.86052065719663 -27.801248406412366 burned
99.79300038393907 -22.531914896098222 burned
98.36440993727513 -17.48971791227475 burned
96.62850460374045 -12.797858922678898 burned
94.61114057767936 -8.549944641965155 burned
92.3457605231188 -4.819379134954261 burned
89.88067075155945 -1.6720247880272954 burned
87.2560690478509 0.8431370014993453 burned
84.50500510992705 2.762555137627586 burned
81.63005911400924 4.238833386451468 burned
78.58145010874534 5.444721066529846 burned
75.34475761885611 6.443990216548668 burned
72.38737220233774 8.844616232425947 living
70.32013495295053 11.411775033846654 living
71.34225153774216 12.63719769127635 living
74.55246406389327 9.91487693576905 living
75.66084018756382 5.569702470181818 living
74.8503021755588 5.055888931173215 living
75.04903790339512 8.019738424517664 living
76.30437764174427 11.333702757339804 living
77.80141407250642 14.331356474395488 living
79.2275599687505 17.33689712004856 living
80.35579498651603 20.582245436994782 living
81.13652723324842 24.150514812796622 living
81.57219387908333 28.08085804548275 living
81.63352331630006 32.357182000312356 living
81.26313137798869 36.83981531671889 living
80.44843278656887 41.24869068002738 living
79.26293452899637 45.266394499043244 living
77.81512330745983 48.696437439672025 living
76.17682585018714 51.54036811683575 living
74.36117091482636 53.940405522173336 living
72.31179837424492 56.06139217356305 living
69.91206903454821 58.03610763581385 living
67.03252743397357 59.950848454899315 living
63.613408960278605 61.813743208283384 living
59.73948555608542 63.55290690746625 living
55.61266951240732 65.08489790963516 living
51.444796103121966 66.40181403599792 living
47.358762952110176 67.56396757578105 living
43.35402010670499 68.63123842334507 living
39.32806567621236 69.61859955811337 living
35.12740176454402 70.47142358283438 living
30.6293124317811 71.05248774262668 living
25.836658783933878 71.1711062717743 living
20.92839688502523 70.68007721165756 living
16.215403691617567 69.60387558138733 living
12.06331098790518 68.14265160882991 living
8.784685265815721 66.5073964031499 living
6.4234943278776075 64.74750968184935 living
4.776935388967948 62.78798246422991 living
3.7186802659488762 60.73038477584983 living
3.1833187349332013 58.861805452284194 living
2.98397341902235 57.275409939532366 living
2.946835334528587 55.81036108583004 living
3.0405393805491063 54.19139564150608 living
3.3548280149789207 52.312652481581964 crushed
3.7147577075850364 50.32619365836245 crushed
3.9151497095322796 48.62085239429571 crushed
4.009596310108822 47.13711112184671 crushed
4.031387329117724 45.75848891082339 crushed
3.995198363384837 44.48505941186504 crushed
3.8233986636206048 42.440792333697964 crushed
3.570118893649166 40.72889276004462 crushed
2.784657149161024 37.412607304340405 crushed
2.063334496719822 35.284861886267315 crushed
1.424846172272506 33.74101998180153 crushed
0.2897953257308892 31.463914374452845 crushed
-0.9843027416874222 29.365877538923556 crushed
-2.308691570564413 27.528070328272474 crushed
-3.8396941563979823 25.716815183997873 crushed
-5.646708612102483 23.904547265524787 crushed
-6.736039563661365 22.06281367946049 living
-5.925628322447151 20.69225541897606 living
-3.516549493466381 20.6382345362168 crushed
-5.156132947501379 20.046063373409545 crushed
-6.837057776215914 19.577932578862683 crushed
-8.79584718355726 19.45926294987193 crushed
-11.07451154631452 19.34118172075392 crushed
-13.321413964645071 18.769604067247418 crushed
-14.418256130226478 17.69009280912097 crushed
-15.124870314595054 16.536613520785735 crushed
-15.581470079971854 15.334057726262852 crushed
-15.898180968673412 14.084170271255477 crushed
-17.725121190155576 14.247920274585743 living
-19.523499478631898 13.592445107141055 living
-17.941483485561257 12.309431350968524 living
-16.188105700511766 11.452993401133003 burned
-17.47295833143444 10.12610017205183 burned
-18.75246080437737 9.046220861107575 burned
-19.84422908563458 8.012886223502012 burned
-21.43687251149575 7.087261589719872 burned
-23.372603901213473 6.195358375590099 burned
-25.330792197658724 5.339707158130112 burned
-27.117600420677658 4.500189043022752 burned
-28.807307762217413 3.5907956013914335 burned
-30.519257778976772 2.5307676968062784 burned
-32.26476295057904 1.2571924804161778 burned
-33.92475168481869 -0.19217586233674933 burned
-35.40277022073985 -1.806068224621324 burned
-36.084819190242555 -2.8341728534161907 burned
-37.94523854376817 -2.021113060333352 living
-39.89436068727416 -1.660989176331637 living
-41.947791689513686 -2.4054881268906163 living
-43.96598496951539 -3.3845423183378402 burned
-45.13796883335289 -3.751434103882319 burned
-46.3099526971904 -4.118325889426798 burned
-47.4125674822981 -4.727682454278128 burned
-48.515182267405805 -5.337039019129459 burned
-49.42775096395772 -6.203008311942957 burned
-50.340319660509635 -7.068977604756457 burned
-50.99685528894581 -8.12491339807616 burned
-51.653390917381984 -9.180849191395865 burned
-52.047289826994 -10.343041501990077 burned
-52.44118873660602 -11.50523381258429 burned
-52.6007616556578 -12.711911377047812 burned
-52.760334574709574 -13.918588941511336 burned
-52.70584541693037 -16.325227825339166 burned
-52.42752690336057 -18.622878009133053 burned
-52.08152287682749 -20.713267601341535 burned
-51.72657056140609 -22.55588019812039 burned
-51.34392779255563 -24.21644057470855 burned
-50.90074365333513 -25.850313034691382 burned
-50.37104913674356 -27.617807682603598 burned
-49.7664397137118 -29.59551239443332 burned
-49.13918992483222 -31.74565105464699 burned
-48.54253370132318 -33.96970100262206 burned
-47.99150010643724 -36.19728731669728 burned
-47.4623602258609 -38.42813448214771 burned
-46.919772894211185 -40.708817199157295 burned
-46.32412212899186 -43.088516274612715 burned
-45.63369143912719 -45.59505936363049 burned
-44.81242976032557 -48.229074645292584 burned
-43.82871197371621 -50.964495549323146 burned
-44.7110063444631 -52.57817327204327 living
-45.545872181746546 -54.50612048655711 living
-46.342415221685954 -56.99319466427413 living
-46.890351418778366 -59.43375164806203 living
-47.00249938621137 -61.69646940442641 living
-46.58338149575657 -64.01315851813183 living
-45.564704054246704 -66.57414828807222 living
-43.978235172498884 -69.44885866851826 living
-41.96716332891779 -72.48107793897404 living
-39.664125743497266 -75.45906568061719 living
-37.122881538078744 -78.33986406818453 living
-34.33180247395924 -81.20694766788696 living
-31.221870279854656 -84.14268862514483 living
-27.68653112777958 -87.17297433292526 living
-23.612809729827642 -90.23789222355867 living
-18.924131392558046 -93.17676118396167 living
-13.634581881058573 -95.75320684860853 living
-7.889198608645458 -97.73673536657512 living
-1.9456827253439337 -99.01063816157298 living
3.91285121319246 -99.63197594754381 living
9.48370001444035 -99.80541949246154 living
14.700176076044055 -99.7791063269171 living
19.614625275836843 -99.7259865240036 living
24.338261955604686 -99.71036292702877 living
28.979356633122265 -99.7121791332224 living
33.605161711351485 -99.65157191120423 living
38.23560554418172 -99.42279084599754 living
42.85851767766542 -98.92255115415568 living
47.44643580628836 -98.06961016245535 living
51.958864625683525 -96.82319023403055 living
56.32982999186481 -95.19444362606461 living
60.46381689489236 -93.26199831983604 living
64.25408153220529 -91.17152573866699 living
67.61426423316243 -89.095652976667 living
70.50734112566427 -87.17786549263043 living
72.95618860227191 -85.48802262625018 living
75.0406991410311 -84.01285645892474 living
76.89188236894327 -82.67521001265234 living
78.6583097825206 -81.3235144574811 living
80.39680960692594 -79.6357372746175 living
82.06729690610459 -77.18172397265985 living
83.7041744362303 -73.74622539871443 living
85.38240377891194 -69.59273574939137 burned
88.80481742401466 -66.15572095736425 burned
92.244015371189 -62.211753427629404 burned
