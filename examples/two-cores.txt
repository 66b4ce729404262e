# Fern knows both pairs, but neither pair can find the other.
alder    proposes forge-47   knows birch
birch    proposes forge-47   knows alder
cedar    proposes fabric-15  knows dogwood
dogwood  proposes fabric-15  knows cedar
fern     proposes quilt-23   knows alder cedar
