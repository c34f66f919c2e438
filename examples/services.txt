# The answers that we give, one on each line.
print=desk-7:631
print=desk-7:9100
scan=desk-7:6566
