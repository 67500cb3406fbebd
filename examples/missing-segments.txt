# Server 1's table stays closed. Server 2's opens, since each of its segments has a good copy.
servers 8
table users on 1
table orders on 2

write users 1..40000 4kB
write orders 1..40000 4kB
settle

lose segment 4 of 1
lose segment 17 of 1
crash 1
settle

corrupt 2 copies of segment 3 of 2
crash 2
