# A wet evening on the coast.
length 60s
rate 48000
loudness -23
seed 7

surf  level -3   swell -6..0     drift 30s
wind  level -10  swell -20..-3   drift 11s  pan -0.3
rain  level -12  swell -18..-8   drift 25s  pan 0.2
