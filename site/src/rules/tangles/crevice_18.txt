# Seed 3 with 18 rings, as commit 6aebfe0 grew it. Each line is a node's x, y and health.
16.318748338591227 140.68284301400308 living
11.22047707357035 141.0735891283157 living
6.3648241328367465 141.01704772555183 living
1.5460602028139974 140.5847620227463 living
-3.3634550299673824 139.71264068539438 living
-8.680042656500314 138.2172894365376 living
-14.31308077471475 136.1054677335465 living
-19.550424019809256 133.78641238613926 living
-23.967670137080198 131.63674217565074 living
-27.82628023756436 129.65834474532303 living
-31.596957995707598 127.68653231368839 living
-35.73347747886399 125.58166737383615 living
-40.4925271476536 123.30991152895015 living
-45.660731800740386 120.97096449760267 living
-50.894892139699884 118.58412071737283 living
-56.20503327586496 115.94380001862748 living
-61.57566143497198 112.90260320959874 living
-66.53110050765883 109.65813225495634 living
-70.60278655131506 106.56098187853715 living
-73.81859378998678 103.75984593105375 living
-76.51235431825623 101.15885340869026 living
-78.97772623576392 98.58728649099265 living
-81.3669246923046 95.89068237876127 living
-83.77746000335074 92.9034755045777 living
-86.40037810674576 89.40707517363519 living
-89.51952004275586 85.15637236148855 living
-93.15245002210118 80.18611294981369 living
-96.7440855083864 75.12034261155263 living
-99.6954762588794 70.58999309070998 living
-102.03086514444763 66.48513281713429 living
-104.12575768327244 62.140530218202414 living
-106.15331304397756 56.76220794788749 living
-107.86380782321388 50.08445082623593 living
-108.33321018189078 46.48054695729353 living
-108.80261254056768 42.876643088351116 living
-108.85405666952313 36.12675646878395 living
-108.30698308075986 30.151761470219874 living
-107.49248939976374 24.732911597803934 living
-106.6581408552501 19.465271884698257 living
-106.0002170648786 13.991283023432455 living
-105.5738782059409 8.181555022540397 living
-105.17978320269813 2.120044480102668 living
-104.4587375394394 -4.0100634990973045 living
-103.14717902222625 -9.916405539349537 living
-101.2417827108268 -15.192505700137815 living
-98.92428516810722 -19.571532347738504 living
-96.34363643406988 -23.14074986380143 living
-93.51657772449491 -26.150530026674517 living
-90.41883930221229 -28.734808427398168 living
-87.07698770397036 -30.89436571496526 living
-83.56442032399093 -32.59132145433155 living
-79.97573462221784 -33.79085028491204 living
-76.40341935242066 -34.48592561792561 living
-72.85514839677452 -34.728227926436716 living
-69.30737679262124 -34.59202360651421 living
-65.9633434227629 -34.11264956266133 living
-63.116579695590914 -33.32708884805041 living
-61.937620981318446 -32.79448254105695 living
-60.75866226704598 -32.2618762340635 living
-59.73528102127198 -31.540469607215783 living
-58.71189977549798 -30.819062980368066 living
-57.093003766965246 -29.116472877806295 living
-56.04812593185591 -27.515349586432748 living
-55.31231335274593 -25.700063145681675 living
-55.28282318970558 -24.355476247542832 living
-55.253333026665224 -23.010889349403985 crushed
-55.03042767909133 -20.787944035162496 crushed
-54.75661328713097 -19.143303834578223 crushed
-54.422901545875426 -17.63994689784404 crushed
-54.03477340214778 -16.229266007108503 crushed
-53.156977481187 -13.724880465166072 crushed
-52.248931775288014 -11.683882996904925 crushed
-51.21507431736384 -9.756336348970947 crushed
-49.80387571830434 -7.565400106318318 crushed
-48.32863276362268 -5.648759499528844 crushed
-47.03645552784335 -4.20096006758655 crushed
-45.88738441434263 -3.057914710610635 crushed
-44.794743778465474 -2.077561391481345 crushed
-42.948253093033856 -0.6218203879267047 crushed
-41.6077820146132 0.2978473436018243 crushed
-40.261642022679645 1.119357518447898 crushed
-38.900922252166694 1.855430766737986 crushed
-37.40231094478069 2.5654112915677967 crushed
-36.18634019070164 3.069304351323453 crushed
-34.29554600807114 3.732859114959634 crushed
-32.92142369273512 4.128401346721648 crushed
-30.207530395949753 4.707340352129359 crushed
-27.976799511494246 4.990864323739993 crushed
-25.94335532481213 5.102788157226157 crushed
-22.990292599726452 5.019431298106066 crushed
-20.51772204194136 4.723818901601841 crushed
-17.596344041042087 4.100190000958674 crushed
-16.181335491050074 3.6860934616747314 crushed
-14.948939405737168 3.262600732447227 crushed
-12.334073182350656 2.1569071001218294 crushed
-10.261821782002421 1.060992453632036 crushed
-8.650162798523256 0.05684972106253583 crushed
-6.782268741100391 -1.2973802901536868 crushed
-4.963468599586341 -2.8468450146114326 crushed
-5.189877917077433 -0.17728622693814342 crushed
-4.921390657020263 -2.0796247201871294 crushed
-3.874525883203322 -3.904320998237333 crushed
-2.1217613759606992 -4.901979690826508 crushed
-0.5032636095405713 -4.975686213663334 crushed
-2.874322843647361 -4.977307103144045 crushed
-1.344718330533793 -6.84740043856897 crushed
0.07313152000341838 -8.903672783416555 crushed
1.2222406638629342 -10.893454847042543 crushed
2.1235987727490278 -12.754978037862788 crushed
2.973125893684185 -14.893777101053638 crushed
3.4028223675417735 -16.204779200323696 crushed
3.783830355625315 -17.58191491366846 crushed
4.123366263373649 -19.098953814051505 crushed
4.435469112226045 -21.008363626075507 crushed
4.667362655863299 -23.785513421703605 crushed
4.680257906027844 -25.559753164859057 crushed
4.56288950553806 -27.624504334603305 crushed
4.384225099120844 -29.147064400843902 crushed
4.097315099096841 -30.813059853760343 crushed
3.5809479797884154 -32.964079738280425 crushed
2.7333196651578113 -35.541604509989504 crushed
2.088602092358788 -37.104982194893594 crushed
1.306968794086369 -38.7258801207471 crushed
0.21062853344261256 -40.657033175121384 crushed
-0.5444526723244608 -41.81850416971444 crushed
-1.3790276145005769 -42.979231100667 crushed
-2.342940763284811 -44.188489300674235 crushed
-3.631861317223937 -45.626039233781505 crushed
-5.279848692633508 -47.2222053710058 crushed
-7.441123704038201 -48.98666963894029 crushed
-8.766582104434354 -49.91536024746054 crushed
-10.337064871983062 -50.88563063620523 crushed
-12.163087174851327 -51.855342803838965 crushed
-14.523720913047406 -52.883555441155984 crushed
-16.07912497133516 -53.43437994699856 crushed
-17.76033259943878 -53.924486796622936 crushed
-19.859680955606716 -54.39089867237025 crushed
-21.15569459180269 -54.601225018594086 crushed
-22.712108908125163 -54.77767973946688 crushed
-24.27708990668188 -54.87270790829214 crushed
-25.872417076896603 -54.885343738570306 crushed
-27.64428442721273 -54.799798545089835 crushed
-29.831500582393986 -54.548230575406976 crushed
-32.34957970403167 -54.053501675114084 crushed
-33.737314008219485 -53.894980515620844 living
-35.1250483124073 -53.7364593561276 living
-37.18565802190194 -54.46493218272919 living
-38.90009351911329 -55.36317279002652 living
-40.45725763687714 -56.46916817813438 living
-41.94366197537901 -58.03868090002967 living
-42.69344312414162 -59.18790824411987 living
-43.443224272904246 -60.33713558821006 living
-44.84594673425971 -63.35772055860224 living
-46.020755892149914 -67.0747639485496 living
-46.83335202113415 -71.30124022404445 living
-47.15936015887763 -75.62374134777599 living
-47.0409339517478 -79.64314278847735 living
-46.605494666268996 -83.14948049676755 living
-45.87856339319025 -86.34185052651499 living
-44.80180589243586 -89.52389289688001 living
-43.3480270973163 -92.82049875105064 living
-41.350386779264824 -96.37353389754148 living
-38.314765086289974 -100.38288598706711 living
-33.90731204563242 -104.69688544719425 living
-28.47485958400254 -108.70660318874963 living
-22.61311896569794 -111.94914389389614 living
-16.620623815703873 -114.44607020853589 living
-10.576841130699027 -116.41213588125684 living
-4.504037332166233 -118.01068782761931 living
1.6828180428117765 -119.30548679160319 living
8.241427713825125 -120.22948300079355 living
14.517420613368643 -120.61390890879714 living
19.481635990522363 -120.49265403827815 living
23.700594712176112 -120.01778381966773 living
27.959131993350944 -119.20077848640015 living
32.16335598743805 -118.05280195016233 living
36.20724767264221 -116.5885359516291 living
40.7913691302842 -114.3427566960491 living
46.392199907466726 -110.77223649295908 living
49.23197315303983 -108.56650787293464 living
52.07174639861293 -106.36077925291019 living
57.331487083490586 -101.78254881524092 living
62.51548836349441 -97.2209144117989 living
67.67314752278745 -92.82342592719863 living
72.54045959674173 -88.7159213699693 living
76.79457315310685 -84.99757257660767 living
80.31662760534917 -81.72614821184328 living
83.23026000910457 -78.86636867778046 living
85.7504226554222 -76.27403853903292 living
88.0820613273089 -73.7298319646826 living
90.43265693525444 -70.98951543490203 living
92.94473890535028 -67.95938083325458 living
95.55502470830689 -64.85404438849008 living
98.09971432672415 -61.95697977261684 living
100.59140439087903 -59.27652129921351 living
103.19670348422349 -56.62676155994903 living
106.01468256545122 -53.88203887199004 living
109.04880807632142 -51.006848984858706 living
112.32209632500448 -47.92298147763896 living
115.97100720425948 -44.34597514007304 living
120.13401361318228 -39.83524126516226 living
124.07306964145442 -34.99262213317985 living
126.90193815754895 -30.948475427526972 living
129.374947172291 -26.558724250668497 living
132.0909986122903 -20.362544621309205 living
133.19415113982777 -16.777146186677122 living
134.29730366736524 -13.191747752045039 living
134.9487883912114 -9.56667986738573 living
135.60027311505752 -5.941611982726421 living
135.88767609041082 -2.3345804909152577 living
136.1750790657641 1.2724510008959053 living
136.1810459898182 4.830563257742806 living
136.1870129138723 8.388675514589707 living
135.9702073903468 11.964334643955144 living
135.7534018668213 15.539993773320584 living
135.3449689233689 19.15174489242908 living
134.9365359799165 22.763496011537576 living
133.82637564675892 29.502557632110154 living
132.5334871041764 35.14789400401111 living
131.06571027941283 39.90988786576234 living
129.2397712535895 44.5489621417437 living
126.6604896713672 49.73679043211425 living
123.5463007918513 54.86189582000412 living
120.6868215517501 58.78294579603595 living
118.02374630749449 61.860102369179465 living
115.14882684258305 64.72845758485468 living
111.34043413235986 67.90099082530116 living
105.94708155078743 71.68595410822631 living
102.90402870567448 73.46724967387539 living
99.86097586056152 75.24854523952446 living
96.76660635789464 76.23251898727574 living
93.67223685522777 77.21649273502703 living
90.50664578813226 76.64251847139556 living
87.34105472103677 76.0685442077641 crushed
83.41716022314927 74.92479348486042 crushed
80.53886501477282 74.44023005935146 crushed
75.97317736506955 74.24888148731202 crushed
73.1576878565833 74.47870621132257 crushed
70.83201144606905 74.87282776165173 crushed
68.4464495915601 75.47744701353497 crushed
66.91074382155391 75.97986771117327 crushed
65.2206879271985 76.64194613791933 crushed
62.71008066027607 77.85507684414425 crushed
58.73983816405342 80.4311887555842 crushed
55.760872380588594 82.62806846632341 living
52.78190659712378 84.82494817706262 living
53.39910819441313 85.71540299615405 crushed
59.27689391045022 80.02852878076007 crushed
65.9077429820337 76.35853003760508 crushed
66.73944374575899 75.47566072592168 living
67.57114450948427 74.59279141423829 living
65.6406156302194 75.96361260965722 living
63.710086750954545 77.33443380507615 crushed
59.21290558704841 80.0755254989331 crushed
56.621156291470825 82.21843048518448 crushed
54.781636249796655 84.07702459157679 crushed
53.805403258757465 84.81661029388411 living
52.82917026771828 85.55619599619143 living
50.87354944810495 85.71894686985024 living
48.91792862849162 85.88169774350904 crushed
48.9827856915542 89.22335041450015 crushed
48.72997296971022 92.69129564742991 crushed
48.06834309885454 96.30915768456475 crushed
46.8279761703601 100.15584640558194 crushed
45.799384190859165 102.20541355808997 crushed
44.77079221135823 104.254980710598 crushed
47.268889771429784 108.21299575078764 crushed
48.100650117852716 112.27028168785857 crushed
49.827118292657815 116.93732415040347 crushed
49.93302906258961 119.57070117774921 living
50.0389398325214 122.20407820509497 living
48.656115436457796 124.2552889267113 living
47.273291040394184 126.30649964832763 living
45.57529343871951 127.95172519417295 living
43.877295837044834 129.59695074001826 living
40.26839913556364 132.22587599298555 living
36.610104115683086 134.42902498910848 living
32.87230956584221 136.29752871333744 living
28.19287631761719 138.0267487584317 living
22.206277062208713 139.6360532038263 living
