# Seed 4 with 15 rings, as commit 6aebfe0 grew it. Each line is a node's x, y and health.
-11.773333920915313 38.08092615955164 living
-14.153588452357768 37.21152756649001 living
-16.56677128297607 36.043610531203754 living
-17.710537121096834 35.291493086521015 living
-18.8543029592176 34.53937564183828 living
-19.96207429285178 33.475476609082136 living
-21.069845626485968 32.411577576325996 living
-23.03954517586351 30.00783617660707 living
-24.224718746003333 28.360082147111218 living
-24.973359615757413 27.076269554512727 living
-26.062189574522804 25.26722802060435 living
-27.40566062770654 23.163193460175464 living
-29.176535549930556 20.820449131610978 living
-31.2275854217301 18.13574387695042 living
-31.880571921448976 16.886725501646676 living
-32.53355842116785 15.63770712634293 living
-32.80595317819059 14.335215712905004 living
-33.078347935213344 13.032724299467077 living
-33.396585040610084 9.63756607403665 living
-33.541680876368474 6.1012597523573175 living
-33.39871198789547 3.068441363457284 living
-33.06841412808198 1.6456889525555818 living
-32.73811626826849 0.22293654165387977 living
-32.04429578240645 -1.1800073457086104 living
-31.35047529654441 -2.5829512330711006 living
-30.302925735434194 -3.750156819577611 living
-29.255376174323974 -4.917362406084122 living
-27.947261194868894 -5.643917384932127 living
-26.63914621541381 -6.370472363780133 living
-25.289335640601557 -6.638522354243852 living
-23.939525065789304 -6.9065723447075715 living
-21.551123607776503 -6.796759492934603 living
-19.248580444341627 -6.331980296634724 living
-16.724575749990144 -5.594546456002646 living
-15.448819862121216 -5.143056954773561 living
-14.173063974252289 -4.691567453544476 burned
-12.414474813762261 -5.9871150896610486 burned
-10.411467648661596 -6.7622336080753875 burned
-8.426510398765979 -6.940900546871401 burned
-6.482326586639319 -6.873362514555 burned
-4.410859593510382 -6.775706114826334 burned
-2.353325644580128 -7.1022886788769615 burned
-0.44618377324710595 -7.709263424127707 burned
1.192688277967183 -8.11896830433921 burned
2.125766336382233 -9.615996240904362 living
3.213379636194958 -11.24332862377982 living
4.417295285852813 -12.924103829667999 living
5.549710232756604 -14.386516816937625 living
6.733566586880668 -15.719904727373885 living
8.237467662135629 -17.00550707709865 living
10.080253109943062 -18.017144615470148 living
12.163839932333197 -18.546818339578472 living
14.335347885881587 -18.540201361346508 living
16.381213242657157 -18.02189644152739 living
18.185631976468827 -17.078559254489534 living
19.76062449149815 -15.797021657466459 living
21.175244171206458 -14.246506037093182 living
22.5740412222754 -12.485164102225045 living
24.033433651817006 -10.572527566943846 living
25.05641532188865 -9.64187885405201 living
26.079396991960294 -8.711230141160172 living
27.62898855079338 -7.974921273361682 living
29.178580109626466 -7.238612405563192 living
31.402825626524262 -7.064484237985987 living
29.194244928405496 -7.251212533351449 living
26.26979722265537 -6.452593506164565 living
23.345349516905245 -5.653974478977681 living
22.58101215327345 -4.584883553583569 living
23.896488202613362 -4.094921882941797 living
25.21196425195328 -3.6049602123000253 living
25.41602215189765 -1.654560596740105 living
25.62008005184202 0.2958390188198152 living
24.45856264371978 1.2273540965072112 living
23.29704523559754 2.1588691741946073 living
24.429968696073637 2.9260569307132807 living
25.56289215654973 3.6932446872319544 living
28.17816129648226 2.83492958975258 living
30.793430436414784 1.9766144922732054 living
31.84063205987585 1.1033142857183504 living
32.88783368333692 0.23001407916349526 living
31.8039924203942 1.0232298766397179 living
31.12478859907148 2.2233828044585433 living
30.445584777748756 3.423535732277369 living
30.181165044249454 4.648036554878412 living
29.91674531075015 5.872537377479454 living
29.95894988409931 8.081154018670482 living
29.976139849279665 10.133339439856236 living
29.69432624768144 12.002728127180795 living
29.016710905720288 14.081264733752597 living
27.976779872767494 16.69338320885791 living
26.810744961161276 19.41527241684772 living
25.560457130250718 22.031790286973788 living
24.09609540774847 24.470168817926602 living
23.339877304218618 25.432652073417735 living
22.58365920068876 26.39513532890887 living
21.12450857127789 27.634623240187697 living
19.427195042133853 28.88123173708394 living
17.314666869844057 30.600085151114552 living
15.504333771020391 32.11879741940017 living
14.686549801259199 33.22011169371144 living
14.056852843137412 34.17741610499397 living
12.54901462475905 35.09009668499215 living
10.343747100882338 36.17200338523064 living
8.08351955035279 37.42911973529668 living
5.907871905661782 38.507103358142274 living
3.5021523740873732 39.302015388094105 living
2.1355072145314624 39.555882738918875 living
0.7688620549755513 39.809750089743645 living
-1.9343742890650324 39.88085581639466 living
-4.613818102880366 39.58744154936096 living
-7.256608102336044 39.15302486538751 living
-9.56325809029707 38.68798079712596 living
