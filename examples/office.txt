# Three of our answers are asked for at once, and another host gives one of them while it waits.
0 eth0 query print
5 eth0 query scan
40 eth0 answer print=desk-7:9100
# That answer wasn't heard on wlan0.
60 wlan0 query print
# By now it has left the window.
2000 eth0 query print
