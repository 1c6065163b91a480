0    go sunrise
1    go cloud
2    sub lightning @ 100%
2.5  sub lightning @ 0 fade 1
