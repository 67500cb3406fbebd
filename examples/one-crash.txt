# Eleven survivors rebuild a server with 1 GB of log. Try --heirs 1, for a single replacement.
servers 12
table users on 1
table orders on 1

write users 1..100000 4kB
write orders 1..50000 10kB
write users 1..20000 5kB
delete users 1..5000
settle

crash 1
read users 7000
settle
read users 7000
read users 42
