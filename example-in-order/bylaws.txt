# Article 4: meetings
general notice: 14 days
special notice: 7 clear days
notice for special motions: 21 clear days
notice for procedural motions: none
quorum: more than 1/2 of members and at least 3 members
proxies count toward quorum: yes
standing aside counts toward quorum: no

# Article 5: voting
proxies per holder: 2
proxies may be passed on: yes
ordinary majority: more than 1/2 of votes for and against
special majority: at least 2/3 of votes and abstentions
procedural majority: more than 1/2 of votes for and against
