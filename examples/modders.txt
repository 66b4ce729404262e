# The core. Each of these leads to all the others, and to nobody else.
alder    proposes forge-47   knows birch
birch    proposes fabric-15  knows cedar dogwood
cedar    proposes forge-47   knows alder
dogwood  proposes quilt-23   knows elm
elm      proposes forge-47   knows cedar

# These know each other, but nobody in the core knows them.
fern     proposes fabric-15  knows gorse
gorse    proposes fabric-15  knows fern elm
heather  proposes fabric-15  knows fern
