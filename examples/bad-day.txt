# On a poor network, a server is cut off in the middle of its writes and is taken for dead. It comes
# back too late. One of its heirs crashes during the recovery, and another after it.
servers 10
jitter 2ms
loss 5%
duplicates 5%
table users on 1

write users 1..100000 4kB
settle
write users 1..100000 2kB
wait 300ms
isolate 1 for 200ms
wait 400ms
crash 4
settle

delete users 1..10
settle
crash 5
settle
read users 10
read users 11
read users 100000
