establishment,company,industry,region,jobs,wages
1001,Acme Paper,mills,ash,40,524000
1002,Acme Paper,mills,ash,25,327500
1003,Acme Paper,mills,ash,20,262000
1004,Abbott Farm,farms,ash,14,113400
1005,Baker Farm,farms,ash,9,74115
1006,Chen Farm,farms,ash,12,100440
1007,Diaz Farm,farms,birch,8,64800
1008,Evans Farm,farms,birch,11,90585
1009,Fox Farm,farms,birch,6,50220
1010,Gray Farm,farms,cedar,31,251100
1011,Hill Farm,farms,cedar,24,197640
1012,Ito Farm,farms,cedar,27,225990
1013,Jones Mill,mills,birch,19,235600
1014,Khan Mill,mills,birch,22,275770
1015,Lee Mill,mills,birch,15,190050
1016,Moss Mill,mills,cedar,44,545600
1017,Novak Mill,mills,cedar,38,476330
1018,Ortiz Mill,mills,cedar,51,646170
1019,Park Cafe,cafes,ash,7,37100
1020,Quinn Cafe,cafes,ash,9,48915
1021,Reed Cafe,cafes,ash,5,27850
1022,Shah Cafe,cafes,birch,6,31800
1023,Tran Cafe,cafes,birch,4,21740
1024,Usher Cafe,cafes,birch,8,44560
1025,Vega Stores,shops,ash,25,172500
1026,Wolfe Stores,shops,ash,18,126630
1027,Young Stores,shops,ash,33,236610
1028,Zhang Stores,shops,birch,12,82800
1029,Adler Stores,shops,birch,21,147735
1030,Bell Stores,shops,birch,16,114720
1031,Cole Stores,shops,cedar,17,117300
1032,Dunn Stores,shops,cedar,13,91455
1033,Ellis Stores,shops,cedar,22,157740
