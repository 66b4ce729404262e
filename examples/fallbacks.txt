# Forge has the most proposals, but no majority, and more of the core can run quilt.
alder    proposes forge-47   or neo-21               knows birch
birch    proposes forge-47   or quilt-23  or neo-21  knows cedar
cedar    proposes quilt-23   or neo-21               knows dogwood
dogwood  proposes fabric-15  or neo-21  or quilt-23  knows elm
elm      proposes paper-1    or quilt-23  or neo-21  knows alder

# Nobody in the core knows fern, so it has no say.
fern     proposes neo-21     or forge-47             knows elm
