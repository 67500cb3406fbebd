# Three survivors rebuild a server that held 400 MB.
servers 4
table users on 1
write users 1..100000 4kB
settle
crash 1
