time_s,heave_mm,pitch_deg
0,0,0
0.02,-0.356,0.008
0.04,-1.42,0.033
0.06,-3.181,0.073
0.08,-5.62,0.13
0.1,-8.708,0.201
0.12,-12.414,0.286
0.14,-16.696,0.385
0.16,-21.507,0.496
0.18,-26.794,0.618
0.2,-32.5,0.75
0.22,-38.562,0.89
0.24,-44.914,1.036
0.26,-51.486,1.188
0.28,-58.206,1.343
0.3,-65,1.5
0.32,-71.794,1.657
0.34,-78.514,1.812
0.36,-85.086,1.964
0.38,-91.438,2.11
0.4,-97.5,2.25
0.42,-103.206,2.382
0.44,-108.493,2.504
0.46,-113.304,2.615
0.48,-117.586,2.714
0.5,-121.292,2.799
0.52,-124.38,2.87
0.54,-126.819,2.927
0.56,-128.58,2.967
0.58,-129.644,2.992
0.6,-130,3
0.62,-129.644,2.992
0.64,-128.58,2.967
0.66,-126.819,2.927
0.68,-124.38,2.87
0.7,-121.292,2.799
0.72,-117.586,2.714
0.74,-113.304,2.615
0.76,-108.493,2.504
0.78,-103.206,2.382
0.8,-97.5,2.25
0.82,-91.438,2.11
0.84,-85.086,1.964
0.86,-78.514,1.812
0.88,-71.794,1.657
0.9,-65,1.5
0.92,-58.206,1.343
0.94,-51.486,1.188
0.96,-44.914,1.036
0.98,-38.562,0.89
1,-32.5,0.75
1.02,-26.794,0.618
1.04,-21.507,0.496
1.06,-16.696,0.385
1.08,-12.414,0.286
1.1,-8.708,0.201
1.12,-5.62,0.13
1.14,-3.181,0.073
1.16,-1.42,0.033
1.18,-0.356,0.008
1.2,0,0
