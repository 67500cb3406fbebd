# Two of each segment's three copies stay in their owner's rack, so only one passes its uplink. Take
# the `local` line out, and scattering the new copies takes much longer.
servers 100
rack r0 on 1..10
rack r1 on 11..20
rack r2 on 21..30
rack r3 on 31..40
rack r4 on 41..50
rack r5 on 51..60
rack r6 on 61..70
rack r7 on 71..80
rack r8 on 81..90
rack r9 on 91..100
uplink 1GB/s
disk 500MB/s
local 2
table users on 1

write users 1..8000 1MB
settle

crash 1
