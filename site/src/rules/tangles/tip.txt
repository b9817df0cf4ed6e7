# Seed 0 with 7 rings, as commit d684bac grew it. Each line is a node's x, y and health.
-6.212298383105055 -9.630092754030295 living
-3.462466945658627 -10.943722058058974 living
-0.8011879207090241 -9.767341401856235 living
0.908273766055921 -8.227733445738536 living
1.683151844799934 -6.584698603120714 living
1.9220708789818406 -4.69829703664899 crushed
3.543148452368957 -3.5464344330943183 crushed
4.726698087726248 -1.917423800474341 crushed
5.326809420896416 0.05139218878802248 crushed
5.060785070754097 2.1061517227340643 crushed
3.843722415617612 3.7808556803411313 crushed
2.0172447330839467 4.729846200287596 crushed
1.6816587597426118 6.754107373979959 living
0.7274222827378143 8.177272204657275 living
-1.2437631286758957 9.759428351889639 living
-4.31437820415824 10.79361876799938 living
-7.107679155413993 10.745458863281844 living
-7.785933751876805 10.934644054907885 living
-6.822396469260518 10.709402080969191 living
-6.988078017449989 9.643538295027433 living
-8.967154637911882 8.139017195685451 living
-10.918075867947902 5.321624565662025 living
-11.61661514660631 1.8289288323652624 living
-10.788014222072604 -0.838153257369854 living
-9.297420307722659 -2.4009046869582717 living
-8.480683478631097 -3.59426649480878 living
-8.090031574856393 -5.035643016600394 living
-7.470612546834413 -7.067256665533241 living
