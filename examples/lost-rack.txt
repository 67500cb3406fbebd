# Rack east is lost with both of its tables' owners. Every segment has a copy in another rack, so
# both tables open again. Rack north's slow uplink holds the recoveries up.
servers 12
rack east on 1..4
rack west on 5..8
rack north on 9..12
uplink 1GB/s
uplink 100MB/s on rack north
copies 2
table users on 1
table orders on 2

write users 1..100000 4kB
write orders 1..20000 10kB
settle

crash rack east
