# Seed 4 with 14 rings, as commit 6aebfe0 grew it. Each line is a node's x, y and health.
-9.71162607401559 31.74514299394169 living
-11.312212882483676 31.032010381698374 living
-12.912799690951761 30.318877769455057 living
-14.260811214742276 29.160281856397617 living
-15.60882273853279 28.001685943340178 living
-17.525127638945406 25.168605027655843 living
-18.41120684935612 23.869321171438738 living
-19.29728605976683 22.570037315221633 living
-21.105216561116368 21.276934999054383 living
-22.025095521745456 19.632387538076618 living
-22.944974482374544 17.987840077098852 living
-24.956991384487374 14.63480330267074 living
-25.547362981454846 13.020315314009922 living
-26.137734578422318 11.405827325349104 living
-26.772243047422798 8.40662107068405 living
-27.369904821497762 5.246427732219696 living
-27.337154589799145 3.4271677124721807 living
-27.304404358100527 1.6079076927246652 living
-26.44713926161966 -0.11232026140471518 living
-25.589874165138795 -1.8325482155340953 living
-24.040652555376674 -2.8871851004206572 living
-22.491430945614553 -3.941821985307219 living
-20.868130903736553 -4.275121421117339 living
-19.244830861858553 -4.608420856927459 living
-16.52667235438807 -4.666459427331578 living
-14.173063974252289 -4.691567453544476 burned
-12.414474813762261 -5.9871150896610486 burned
-10.411467648661596 -6.7622336080753875 burned
-8.426510398765979 -6.940900546871401 burned
-6.482326586639319 -6.873362514555 burned
-4.410859593510382 -6.775706114826334 burned
-2.353325644580128 -7.1022886788769615 burned
-0.44618377324710595 -7.709263424127707 burned
1.192688277967183 -8.11896830433921 burned
2.4910352313901676 -9.070714701651191 living
3.8750369503062845 -10.288035030050217 living
5.536332398628884 -11.960539234719416 living
6.662016986785307 -12.875060413108322 living
7.787701574941731 -13.789581591497228 living
9.177356006931635 -14.351247000869067 living
10.567010438921539 -14.912912410240907 living
11.905827218500125 -14.83642688660505 living
13.244643998078711 -14.759941362969194 living
14.406780867888926 -14.122167840336356 living
15.568917737699142 -13.48439431770352 living
16.71026392756871 -12.43321002111675 living
17.851610117438284 -11.38202572452998 living
18.86452764984882 -9.966715321694505 living
19.877445182259358 -8.551404918859028 living
20.372526018953984 -6.908980329910224 living
20.86760685564861 -5.2665557409614205 living
21.077007450258076 -3.7286363225550074 living
21.286408044867542 -2.190716904148594 living
22.460247675229983 -0.3750809438344478 living
23.799088221004226 -0.7375357680416847 living
23.686252752446414 -2.137107638311611 living
22.4435471963859 -2.103511142987917 living
22.03448495131152 -0.1073958448248753 living
22.48615429923331 1.4403045803534118 living
22.9378236471551 2.988005005531699 living
23.28823105473232 4.698402042261656 living
23.638638462309544 6.408799078991613 living
23.56129341276645 7.671608129276779 living
23.483948363223355 8.934417179561944 living
23.003128947207166 10.296596376334382 living
22.580126833931295 11.934229850767188 living
21.975187015968842 14.950030375506492 living
21.17382966799 16.81018075296162 living
20.372472320011155 18.67033113041675 living
19.01648508436488 20.141880544779326 living
17.660497848718606 21.613429959141904 living
16.35170999016888 22.742506096619113 living
15.042922131619157 23.871582234096323 living
13.885949914682861 25.95325664529747 living
12.567848197309313 26.266102131124256 living
11.249746479935764 26.57894761695104 living
9.786897560945789 27.82948006360531 living
8.324048641955816 29.080012510259582 living
6.654942286028001 30.133009954869664 living
4.985835930100186 31.186007399479745 living
3.4504153461574707 31.721098656459993 living
1.9149947622147554 32.25618991344024 living
-0.22786974131124993 32.70161931340804 living
-1.8891339780708798 32.75916784013132 living
-3.8957203965067104 32.57311918401099 living
-6.562562009336152 32.339982898914045 living
-8.137094041675871 32.042562946427864 living
