# Seven computers in three buildings. The office reaches the melt shop through the casting hall.
building melt: m1 m2 m3 m4
building casting: c1 c2
building office: o1
link melt casting
link casting office

write o1 furnace-1 1450 C from 06:00

# The melt shop loses two computers, and then its link. The dead get ghosts, so it can still write.
crash m3 m4
cut melt casting
write m1 furnace-1 1480 C from 05:30
read m1 furnace-1

# To the other side the melt shop is merely unreachable, so there are no ghosts to count there.
write c1 furnace-1 shut down

mend melt casting
restart m3 m4
read m4 furnace-1

# The price of ghosts: after a power cut, the computer that's still dead may have the last write.
crash m1 m2 m3 m4
restart m1 m2 m3
read o1 furnace-1
restart m4
read o1 furnace-1
