# One slow disk holds everyone up, and two small servers take less than the plan meant them to.
servers 10
disk 20MB/s on 7
memory 30MB on 2..3
table photos on 1

write photos 1..10000 80kB
settle
crash 1
