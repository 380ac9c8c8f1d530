time_s,sway_mm,heave_mm,roll_deg
0,0,0,0
0.02,0,0.001,0
0.04,0.003,0.012,0.001
0.06,0.012,0.038,0.003
0.08,0.027,0.087,0.006
0.1,0.052,0.162,0.009
0.12,0.089,0.264,0.013
0.14,0.139,0.39,0.018
0.16,0.203,0.538,0.022
0.18,0.283,0.699,0.027
0.2,0.377,0.866,0.031
0.22,0.487,1.029,0.035
0.24,0.611,1.179,0.037
0.26,0.749,1.308,0.038
0.28,0.897,1.406,0.038
0.3,1.056,1.469,0.035
0.32,1.22,1.489,0.03
0.34,1.389,1.461,0.023
0.36,1.557,1.381,0.012
0.38,1.72,1.245,-0.001
0.4,1.876,1.046,-0.017
0.42,2.019,0.78,-0.036
0.44,2.144,0.438,-0.058
0.46,2.248,0.013,-0.083
0.48,2.324,-0.501,-0.11
0.5,2.37,-1.11,-0.139
0.52,2.379,-1.818,-0.17
0.54,2.349,-2.624,-0.201
0.56,2.276,-3.521,-0.232
0.58,2.156,-4.496,-0.264
0.6,1.986,-5.526,-0.294
0.62,1.764,-6.582,-0.321
0.64,1.49,-7.624,-0.347
0.66,1.161,-8.605,-0.368
0.68,0.779,-9.474,-0.385
0.7,0.343,-10.176,-0.397
0.72,-0.144,-10.655,-0.403
0.74,-0.68,-10.86,-0.403
0.76,-1.262,-10.746,-0.395
0.78,-1.885,-10.281,-0.38
0.8,-2.544,-9.445,-0.357
0.82,-3.233,-8.234,-0.326
0.84,-3.946,-6.665,-0.286
0.86,-4.675,-4.769,-0.239
0.88,-5.412,-2.596,-0.184
0.9,-6.149,-0.209,-0.122
0.92,-6.877,2.318,-0.053
0.94,-7.587,4.903,0.022
0.96,-8.269,7.462,0.102
0.98,-8.913,9.915,0.186
1,-9.511,12.188,0.272
1.02,-10.051,14.219,0.36
1.04,-10.527,15.958,0.449
1.06,-10.927,17.372,0.535
1.08,-11.245,18.444,0.619
1.1,-11.473,19.168,0.699
1.12,-11.604,19.555,0.773
1.14,-11.632,19.621,0.839
1.16,-11.551,19.388,0.896
1.18,-11.359,18.879,0.944
1.2,-11.052,18.115,0.979
1.22,-10.629,17.108,1.003
1.24,-10.09,15.865,1.013
1.26,-9.435,14.383,1.01
1.28,-8.668,12.65,0.991
1.3,-7.791,10.651,0.958
1.32,-6.81,8.367,0.911
1.34,-5.731,5.782,0.848
1.36,-4.562,2.888,0.772
1.38,-3.312,-0.31,0.682
1.4,-1.99,-3.791,0.579
1.42,-0.608,-7.51,0.465
1.44,0.823,-11.402,0.341
1.46,2.289,-15.376,0.209
1.48,3.778,-19.323,0.07
1.5,5.275,-23.114,-0.074
1.52,6.767,-26.609,-0.22
1.54,8.238,-29.664,-0.367
1.56,9.674,-32.139,-0.513
1.58,11.061,-33.909,-0.655
1.6,12.384,-34.869,-0.792
1.62,13.629,-34.942,-0.92
1.64,14.784,-34.089,-1.038
1.66,15.835,-32.307,-1.145
1.68,16.771,-29.635,-1.238
1.7,17.582,-26.15,-1.316
1.72,18.258,-21.964,-1.377
1.74,18.791,-17.217,-1.421
1.76,19.174,-12.071,-1.446
1.78,19.403,-6.698,-1.452
1.8,19.472,-1.273,-1.439
1.82,19.38,4.039,-1.406
1.84,19.127,9.087,-1.354
1.86,18.714,13.746,-1.284
1.88,18.143,17.918,-1.196
1.9,17.418,21.536,-1.092
1.92,16.546,24.564,-0.973
1.94,15.535,26.994,-0.84
1.96,14.392,28.841,-0.696
1.98,13.128,30.14,-0.542
2,11.756,30.936,-0.381
2.02,10.286,31.276,-0.215
2.04,8.734,31.207,-0.046
2.06,7.112,30.766,0.124
2.08,5.438,29.979,0.291
2.1,3.725,28.858,0.453
2.12,1.989,27.401,0.609
2.14,0.248,25.595,0.756
2.16,-1.483,23.42,0.891
2.18,-3.188,20.856,1.014
2.2,-4.852,17.885,1.123
2.22,-6.46,14.504,1.215
2.24,-7.997,10.725,1.29
2.26,-9.449,6.581,1.348
2.28,-10.805,2.132,1.386
2.3,-12.054,-2.538,1.406
2.32,-13.184,-7.32,1.407
2.34,-14.187,-12.087,1.389
2.36,-15.056,-16.697,1.353
2.38,-15.785,-20.999,1.3
2.4,-16.368,-24.846,1.231
2.42,-16.805,-28.102,1.146
2.44,-17.092,-30.649,1.048
2.46,-17.231,-32.396,0.939
2.48,-17.223,-33.283,0.819
2.5,-17.071,-33.289,0.692
2.52,-16.78,-32.428,0.558
2.54,-16.357,-30.752,0.421
2.56,-15.807,-28.345,0.282
2.58,-15.141,-25.32,0.143
2.6,-14.367,-21.808,0.006
2.62,-13.495,-17.953,-0.126
2.64,-12.538,-13.904,-0.252
2.66,-11.506,-9.803,-0.371
2.68,-10.412,-5.781,-0.48
2.7,-9.268,-1.951,-0.579
2.72,-8.088,1.596,-0.667
2.74,-6.884,4.794,-0.742
2.76,-5.669,7.603,-0.803
2.78,-4.456,10.004,-0.852
2.8,-3.255,12,-0.886
2.82,-2.08,13.607,-0.907
2.84,-0.941,14.856,-0.914
2.86,0.153,15.779,-0.908
2.88,1.192,16.413,-0.891
2.9,2.167,16.79,-0.861
2.92,3.072,16.935,-0.821
2.94,3.9,16.868,-0.772
2.96,4.646,16.6,-0.714
2.98,5.306,16.133,-0.65
3,5.878,15.468,-0.58
3.02,6.36,14.6,-0.507
3.04,6.751,13.529,-0.43
3.06,7.052,12.254,-0.353
3.08,7.265,10.785,-0.275
3.1,7.392,9.14,-0.199
3.12,7.437,7.345,-0.125
3.14,7.405,5.439,-0.055
3.16,7.3,3.468,0.011
3.18,7.128,1.486,0.072
3.2,6.896,-0.451,0.126
3.22,6.611,-2.282,0.174
3.24,6.278,-3.952,0.216
3.26,5.907,-5.412,0.25
3.28,5.504,-6.621,0.277
3.3,5.077,-7.551,0.297
3.32,4.632,-8.185,0.31
3.34,4.178,-8.524,0.317
3.36,3.721,-8.579,0.318
3.38,3.267,-8.375,0.313
3.4,2.822,-7.945,0.303
3.42,2.392,-7.332,0.289
3.44,1.981,-6.582,0.272
3.46,1.594,-5.741,0.251
3.48,1.235,-4.855,0.229
3.5,0.905,-3.966,0.205
3.52,0.608,-3.109,0.18
3.54,0.344,-2.313,0.155
3.56,0.115,-1.598,0.13
3.58,-0.079,-0.977,0.107
3.6,-0.239,-0.456,0.085
3.62,-0.367,-0.034,0.064
3.64,-0.462,0.293,0.046
3.66,-0.529,0.534,0.03
3.68,-0.568,0.698,0.017
3.7,-0.584,0.798,0.006
3.72,-0.579,0.844,-0.003
3.74,-0.555,0.847,-0.01
3.76,-0.518,0.814,-0.014
3.78,-0.469,0.756,-0.017
3.8,-0.413,0.677,-0.018
3.82,-0.353,0.586,-0.017
3.84,-0.291,0.488,-0.016
3.86,-0.23,0.388,-0.013
3.88,-0.173,0.292,-0.011
3.9,-0.122,0.204,-0.008
3.92,-0.079,0.129,-0.005
3.94,-0.044,0.07,-0.003
3.96,-0.02,0.03,-0.001
3.98,-0.005,0.007,0
4,0,0,0
