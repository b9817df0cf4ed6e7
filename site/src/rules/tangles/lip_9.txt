# Seed 31788 with 9 rings, as commit 6aebfe0 grew it. Each line is a node's x, y and health.
9.513465614313926 -51.9207187022613 living
12.36786878645691 -51.29030164045069 living
14.492222180357865 -50.522456063344976 living
16.224506615742225 -49.65442866560727 living
17.870777585329584 -48.597424842720876 living
19.4049483109288 -47.3719403640968 living
20.773121984893194 -46.0208626055805 living
21.97078830830801 -44.575155881305406 living
23.01645987472279 -43.036534447408954 living
24.065603117616707 -41.03234830091585 living
25.17241609407938 -38.243236508428964 living
26.09865235595674 -35.24595770812243 living
26.747422676698342 -32.63522277611065 living
27.227725559265828 -30.306395933452563 living
27.598975762059936 -27.99262109412527 living
27.8264984751694 -25.59397802076996 living
27.83692385232502 -23.14646662480908 living
27.58131340084921 -20.708660674624 living
27.342437872811367 -18.148524070885763 living
27.575384822146592 -16.741971970793607 living
27.808331771481818 -15.335419870701447 living
28.481450565626787 -14.241851521170021 living
29.154569359771752 -13.148283171638596 living
30.434485371996992 -14.5884619788545 living
29.836846258502973 -17.30791011016067 living
29.23920714500895 -20.027358241466835 living
27.5564327953482 -22.001710983886454 living
25.873658445687454 -23.976063726306073 living
24.544949823647002 -23.39535212410661 living
25.191391564564874 -22.10692651648259 living
25.837833305482746 -20.818500908858574 living
26.722764982889487 -19.83033061957419 living
27.607696660296227 -18.842160330289808 living
29.383822090703838 -17.768455092208278 living
31.14869590800728 -16.851207341752172 living
32.82307417844501 -15.776059287432691 living
34.377915699800745 -14.533948865746627 living
35.78679300301079 -13.13472416719239 living
37.011169919945 -11.597177517612753 living
38.02113118071112 -9.94809075825482 living
38.78969250015832 -8.221832558690615 living
39.304830916052914 -6.462779624111237 living
39.5695293407135 -4.700973998883544 living
39.539064144120886 -2.636999267437598 living
39.30619313938508 -1.366613262100623 living
39.073322134649274 -0.09622725676364796 living
38.60043418521443 1.1865215302292527 living
38.12754623577959 2.4692703172221533 living
36.766768386511416 4.87940683118552 living
35.150553509264284 7.32583266355231 living
33.60436302374525 9.649094861996407 living
32.220363678425656 11.64704565022037 living
30.66639058203581 13.469648888566887 living
28.947364824499125 15.035900349837156 living
27.45980383184167 16.07827802119932 living
25.890857063027376 16.85206695771066 living
23.8066494519514 17.62366489834391 living
21.519747646191725 18.343050698475942 living
19.270876073480057 19.052105296934286 living
17.03886132388545 19.851100398214037 living
14.90950125633055 20.63999045737114 living
12.869653807904013 21.150807365946633 living
10.688473840662741 21.186529182367828 living
9.506729215428575 20.961815946115493 living
8.324984590194406 20.73710270986316 living
6.101207752496404 20.052488349761468 living
4.215498409967793 19.469054146603263 living
2.525637690355082 19.06589830241571 living
0.851203778819998 18.69052184348376 living
-0.8001870458471687 18.18527671183928 living
-2.3300073616402184 17.5277703105477 living
-3.8148084956795048 16.840357588297895 living
-5.579827876427011 16.207611695917826 living
-7.813451696299071 15.444932413951241 living
-8.961639921967528 14.817955422739022 living
-10.109828147635984 14.190978431526805 living
-10.94998668406219 13.238016377625428 living
-11.790145220488396 12.285054323724053 living
-12.565724011549653 10.135566011956463 living
-12.667030282084077 8.294324804908946 living
-12.389013618462533 6.734154666593805 living
-11.783230522800126 5.246100163532275 living
-10.661430159141036 3.672216437762216 living
-8.926716035523835 2.182876789001229 living
-6.906748398700314 1.460623292890086 living
-4.715549409941774 2.0151247105563774 burned
-5.080928150444537 -0.03436070392651737 burned
-6.055534538757609 1.6384224609359015 living
-7.490946723500903 2.846142981386402 living
-9.628710591361614 3.6015828961032623 living
-12.215214637009371 4.153601602255908 living
-14.899623895794885 4.479103048337358 living
-16.21900401377208 4.442774704030819 living
-17.538384131749275 4.406446359724281 living
-18.83223833724671 4.150749395491525 living
-20.126092542744146 3.895052431258769 living
-22.404393835868206 3.1277400787851404 living
-24.081551909988086 2.370997456872356 living
-25.424849547198853 1.6041208080043958 living
-26.719440633381392 0.7035629965806907 living
-27.94799242341057 -0.32931457338595704 living
-29.075787196510234 -1.4975621405491988 living
-30.21453044010623 -3.1025512011720577 living
-30.786476481183858 -4.274667849092449 living
-31.358422522261485 -5.446784497012839 living
-32.23803675345304 -8.199399125238218 living
-32.80948296796717 -11.017802223118313 living
-33.21702467651219 -13.950578693936489 living
-33.451109820547 -16.701151377462622 living
-33.490689257598135 -18.867420756489274 living
-33.38126237141047 -20.713768186348332 living
-33.123442223471415 -22.562161322736653 living
-32.580521221560424 -24.682324549593424 living
-31.605186594111643 -27.20153264212818 living
-30.361686070317766 -29.63799195146482 living
-29.066829640199693 -31.738394988862865 living
-27.750410098047478 -33.59597012738285 living
-26.408093795570743 -35.25526349340011 living
-24.985686069700854 -36.908172176070686 living
-23.388101708853036 -38.81483026232657 living
-21.576830135457392 -41.07882321866763 living
-19.53307556363255 -43.55878554581916 living
-17.47326986219933 -45.71952289995062 living
-15.71383630757354 -47.20371106206879 living
-13.654055736137694 -48.483843941893156 living
-12.074133145045685 -49.164558780612445 living
-10.494210553953678 -49.845273619331735 living
-6.529445566559136 -50.92294240929241 living
-2.292067987009939 -51.5892205448692 living
1.99598979133986 -52.00550008821913 living
6.008166879974639 -52.17033927208074 living
