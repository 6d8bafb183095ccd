# Steady rain for a study stream, with a little wind behind it.
length 300s
rate 44100
loudness -26

rain  level 0    swell -2..2     drift 45s
wind  level -14  swell -24..-8   drift 20s  pan -0.6
wind  level -16  swell -26..-10  drift 31s  pan 0.6
