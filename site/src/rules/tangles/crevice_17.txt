# Seed 41280 with 17 rings, as commit 6aebfe0 grew it. Each line is a node's x, y and health.
83.93813568942898 -5.345621867247528 living
84.02881059247702 -2.595914989581186 living
83.83534490744003 0.5526232882027986 living
83.25774578334702 4.4670640405250825 living
82.46196769636734 8.489419700808742 living
81.56086910975348 12.077402658019611 living
80.38381800446649 15.519269790435548 living
78.7224878950796 19.234559551450694 living
76.48683692772002 23.27196558631619 living
73.87797582958925 27.089166285699545 living
71.176883753939 30.219617860086693 living
68.25124368719759 32.850637680305766 living
64.81910063966926 35.242125364117584 living
61.11107837210557 37.253069945590056 living
57.54937019934629 38.75064779608637 living
54.18339386847791 39.84728429582292 living
50.833805012142946 40.677302252720324 living
47.29567900991961 41.326062052376 living
43.494284383967724 41.875393791903676 living
39.577632815617534 42.32443713750365 living
35.82326073203198 42.52996548955936 living
32.6887884083462 42.436464279611165 living
30.269147223059058 42.42664034289113 living
28.099961447037877 42.80558943376954 living
26.19659785050448 43.430249553234 living
27.39553832960233 42.36387873443868 living
27.821054511858282 41.39183115535624 living
26.57244575384326 41.69532505204451 living
25.32383699582824 41.998818948732776 living
23.910658856218966 41.57817853732341 living
22.497480716609694 41.15753812591404 living
20.65618496320844 39.40315328390936 living
19.356634394857167 38.53301427643012 living
20.259387739628362 39.70674653402958 living
22.248996752512674 40.915513395184334 living
24.23860576539699 42.12428025633909 living
26.20346764757296 42.262458884651075 living
24.48982115506164 41.64343682179255 living
23.08545607021505 41.841245936804505 living
21.681090985368456 42.03905505181646 living
19.295540450849543 42.203423687881724 living
17.460193942002192 41.903547822475566 living
16.186840958738024 41.714522578368175 living
15.138381764008933 41.696030525732645 living
13.832630225682518 41.594239337595205 living
12.145844742277731 41.14145381163432 living
10.336758193644279 40.50804004204943 living
8.540004375603989 39.985933080272275 living
6.761367325230429 39.49430057122294 living
4.973136179482629 38.83384977210672 living
3.1435058530404536 37.965379172425685 living
1.2398564699735162 36.860579232039825 living
-0.715360145907924 35.457464677199084 living
-2.616203243698903 33.76663368081053 living
-4.341866845697926 31.901501227872643 living
-5.808107132980021 30.04190876280801 living
-7.008398383613277 28.346922467758404 living
-8.056239898884812 26.860171740011182 living
-9.140311652061627 25.51018790156136 living
-10.364203434361634 24.287076554635178 living
-11.367558517992062 23.410163369846746 living
-12.379331839437356 22.85454262540169 living
-13.778779752810046 22.500551699583006 living
-15.851594418076767 22.20916185100234 living
-18.239666752720808 22.08890022993876 living
-20.732482416864293 21.946777681231033 living
-23.137618293149014 21.71051863098338 living
-25.38206974037241 21.424454575723807 living
-27.55459661472791 21.09508603589802 living
-29.809865745067185 20.67293698244616 living
-32.23014867403164 20.06706834884124 living
-34.456319353726386 19.293617271798354 living
-36.084566367571995 18.51332937333069 living
-37.32607028075692 17.72992696936063 living
-38.44713735596426 16.86807963134003 living
-39.595128567545316 15.801580428666696 living
-40.83331972163372 14.3726914340191 living
-42.08830263960519 12.609683099402822 living
-43.42495520852971 10.589809248216568 living
-44.799275131836936 8.532812377429057 living
-46.008399967798944 6.743817667159144 living
-46.95658602559417 5.2671039966176245 living
-47.74897930441554 3.8928515067121863 living
-48.60872923923212 2.3338728492097562 living
-49.6284877432996 0.42726750929394264 living
-50.72076230152082 -1.8146913385539198 living
-51.773636001807795 -4.323615680345663 living
-52.70836631129096 -7.021675568310968 living
-53.48648111752367 -9.86427228806555 living
-54.13997573189891 -12.895241500452762 living
-54.73201596025177 -16.073811340547675 living
-55.30954520304512 -19.213582978848777 living
-55.92339678014046 -22.338265837220668 living
-56.602952620123105 -25.819686883470208 living
-57.2439085800126 -30.009535500802784 living
-57.60012922606066 -34.829969798865555 living
-57.42822781264205 -39.685274005934396 living
-57.02810070503804 -41.825945245823036 living
-56.62797359743403 -43.96661648571168 living
-55.95361679380753 -45.77638524248092 living
-55.27925999018103 -47.58615399925016 living
-53.54435233964909 -50.7538947770706 living
-51.529921123551006 -53.61200660846278 living
-49.1487521615285 -56.30646256528981 living
-46.08101500108545 -59.07891914782026 living
-42.121646059324945 -62.067085436189885 living
-37.584402124346624 -65.01611349096964 living
-35.528366209023076 -66.08892793612907 living
-33.47233029369953 -67.16174238128848 living
-31.932965117034612 -67.63636152176855 living
-30.393599940369697 -68.11098066224864 living
-29.079634698359598 -68.20541970159482 living
-27.7656694563495 -68.29985874094102 living
-26.465220387824505 -68.15402374127277 living
-25.16477131929951 -68.00818874160453 living
-23.933122416284828 -67.57993324148154 living
-22.701473513270145 -67.15167774135854 living
-21.589860475118133 -66.42083213138268 living
-20.47824743696612 -65.68998652140682 living
-19.560886806089382 -64.67240163666496 living
-18.643526175212642 -63.65481675192309 living
-17.96732878716813 -62.41063288906674 living
-17.29113139912362 -61.16644902621039 living
-16.893260967700414 -59.81172322564021 living
-16.495390536277206 -58.45699742507003 living
-16.513314694081842 -55.604986341258694 crushed
-16.46498313989047 -53.37139764774807 crushed
-15.982215377438319 -49.497662337259925 crushed
-15.354862154370313 -46.86777212242722 crushed
-14.637194677798888 -44.684333839349925 crushed
-13.068898578724875 -41.17268318624468 crushed
-12.003702959506724 -39.31187923992928 crushed
-11.068557240025871 -37.89668997510469 crushed
-9.917721825670146 -36.364298502335686 crushed
-8.752659401143088 -34.99787584483108 crushed
-7.1885678927377 -33.39542545673505 crushed
-8.384376641036507 -29.840442951561982 crushed
-6.7329654010974735 -30.047418598521144 crushed
-5.081554161158439 -30.254394245480306 crushed
-3.517609190356572 -29.83372283369635 crushed
-1.953664219554705 -29.413051421912396 crushed
-0.6516335119629346 -28.41582407269844 crushed
0.6503971956288357 -27.418596723484484 crushed
2.722890244902214 -25.035674681026794 crushed
4.437702831224112 -22.633044668124253 crushed
4.653326002440949 -26.46557000373914 crushed
6.982647164338099 -25.849461498431022 crushed
8.596787301288456 -25.53734320183067 crushed
9.787714528124486 -25.365204897415538 crushed
10.027566748626748 -25.336413950762115 crushed
10.108895408840496 -25.327096011361608 crushed
11.737676015221453 -25.187559712564504 crushed
13.427830091547094 -25.1367964007992 crushed
15.112133547607893 -25.181011195049905 crushed
16.643137447599063 -25.30364777441809 crushed
18.852477072383657 -25.621172639374812 crushed
20.975442536370355 -26.087412261826024 crushed
22.952179162611795 -26.67035786241498 crushed
25.11877351512742 -27.485172523909338 crushed
27.413011302145517 -28.566919745456538 crushed
30.338519382231773 -30.319563886882335 crushed
34.38352208511832 -33.615373229807076 crushed
36.377628029470216 -35.75021875974745 crushed
38.717341518447846 -38.9123945040978 crushed
39.94808277587397 -41.00872273021718 crushed
41.156266682424516 -43.55261755879885 crushed
42.502326589283136 -47.52882347655468 crushed
43.93168885050966 -48.66964250340064 living
45.36105111173619 -49.8104615302466 living
47.00878896723965 -50.187305701745665 living
48.65652682274312 -50.56414987324473 living
50.37395268243694 -50.391753104658115 living
52.09137854213077 -50.2193563360715 living
53.82517188008324 -49.467449962034514 living
55.55896521803571 -48.71554358799753 living
59.11896232250125 -46.55573811054241 living
61.044026209898426 -45.590271086425986 living
62.969090097295606 -44.624804062309565 living
64.81702359000589 -44.2426071221826 living
66.66495708271617 -43.86041018205563 living
68.50812184567982 -45.10789833885468 living
67.48113679969818 -45.93142970663577 living
66.45415175371653 -46.75496107441686 living
63.81833042717376 -45.81093372129827 living
61.182509100630995 -44.866906368179684 living
58.519199933253915 -41.48377885645431 living
55.85589076587684 -38.100651344728924 living
54.62175805147998 -33.80124411450563 living
53.387625337083115 -29.50183688428233 living
53.8593224740451 -27.135457222037324 living
54.33101961100708 -24.769077559792315 living
55.847132597106224 -26.30249633070425 living
55.90158986418649 -28.313735861137896 living
55.95604713126676 -30.32497539157154 living
55.357088140724954 -33.775005850244476 living
55.3037484861958 -35.43444566742433 living
55.25040883166664 -37.09388548460417 living
55.94312828777197 -38.71824100343659 living
56.63584774387731 -40.34259652226901 living
58.26334540345526 -41.42663346683712 living
59.89084306303321 -42.51067041140523 living
62.00752467937885 -42.47195875157196 living
64.12420629572448 -42.43324709173869 living
66.11659670666074 -40.92182515226553 living
68.10898711759702 -39.41040321279235 living
71.97286407813176 -34.70151239466055 living
74.02318884754428 -33.696012737804736 living
76.07351361695679 -32.69051308094893 living
76.18300878784564 -34.80807241430931 living
76.29250395873449 -36.92563174766968 living
73.13184251033395 -38.739765332890606 living
69.97118106193342 -40.553898918111535 living
66.81480075491072 -38.77230482663675 living
63.65842044788802 -36.99071073516196 living
64.09556848675999 -35.36817273278598 living
64.53271652563195 -33.745634730409996 living
68.82154490264567 -32.875218865650936 living
68.87764358795462 -30.641933526548346 living
68.93374227326356 -28.408648187445756 living
68.23241574386188 -27.30696082388248 living
67.5310892144602 -26.205273460319205 living
68.42064118248317 -25.066276921028212 living
69.31019315050612 -23.927280381737216 living
71.91520442228241 -23.01087667031853 living
74.52021569405869 -22.094472958899846 living
76.71277451837904 -22.786390954846787 living
78.90533334269938 -23.478308950793732 living
79.51701860643529 -25.49579637920978 living
80.1287038701712 -27.513283807625825 living
79.28794148914204 -29.386655995959327 living
78.44717910811289 -31.26002818429283 living
77.08924032768235 -31.773113496610456 living
75.7313015472518 -32.286198808928084 living
74.4182897986867 -30.29799392651814 living
74.66567065013172 -28.637234022009846 living
74.91305150157675 -26.976474117501553 living
75.6450386191769 -25.375411822376286 living
76.37702573677706 -23.77434952725102 living
78.15710278644237 -21.04567162695205 living
79.98178762242267 -18.180517222997015 living
81.73008432079563 -14.593933463942113 living
83.0107658911883 -10.970690436061087 living
83.65121869980236 -8.032616190989938 living
