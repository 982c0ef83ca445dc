{"title":"Class 4B","cuts":{"level":1600,"split":5},"pupils":[
{"name":"Ada","top":660,"build":{"widths":[330,34,250,72,104]},"look":{"hairdo":"puffs","face":"plain","pattern":"spots","crayons":[0,4,2,0,1]}},
{"name":"Ben","top":1550,"build":{"widths":[354,34,250,72,104]},"look":{"hairdo":"spikes","face":"freckles","pattern":"stripes","crayons":[1,0,3,2,2]}},
{"name":"Cleo","top":1000,"build":{"widths":[330,34,250,67,104]},"look":{"hairdo":"bow","face":"freckles","pattern":"buttons","crayons":[3,0,4,4,0]}},
{"name":"Dev","top":460,"build":{"widths":[330,34,250,72,104]},"look":{"hairdo":"parting","face":"glasses","pattern":"zigzag","crayons":[0,3,0,0,4]}},
{"name":"Esme","top":1370,"build":{"widths":[309,34,250,72,104]},"look":{"hairdo":"bun","face":"plain","pattern":"zigzag","crayons":[1,2,5,3,1]}},
{"name":"Finn","top":760,"build":{"widths":[330,34,250,80,104]},"look":{"hairdo":"bobble_hat","face":"gap_tooth","pattern":"stripes","crayons":[4,1,4,2,0]}},
{"name":"Gus","top":1120,"build":{"widths":[330,34,250,72,104]},"look":{"hairdo":"curls","face":"glasses","pattern":"buttons","crayons":[0,5,4,1,2]}},
{"name":"Hana","top":560,"build":{"widths":[330,34,250,72,104]},"look":{"hairdo":"fringe","face":"wink","pattern":"stripes","crayons":[0,1,1,0,3]}},
{"name":"Ivo","top":1460,"build":{"widths":[309,34,250,72,104]},"look":{"hairdo":"crown","face":"gap_tooth","pattern":"spots","crayons":[1,2,0,1,4]}},
{"name":"Juno","top":880,"build":{"widths":[330,34,250,67,104]},"look":{"hairdo":"puffs","face":"plain","pattern":"stripes","crayons":[2,3,4,5,1]}},
{"name":"Kit","top":360,"build":{"widths":[330,34,250,72,104]},"look":{"hairdo":"spikes","face":"freckles","pattern":"buttons","crayons":[3,0,3,0,0]}},
{"name":"Lola","top":1220,"build":{"widths":[345,34,250,72,104]},"look":{"hairdo":"curls","face":"plain","pattern":"plain","crayons":[1,2,2,4,5]}}]}
