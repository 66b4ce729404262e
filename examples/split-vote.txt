# Nothing has a majority, so there's a runoff.
alder  proposes quilt-23   knows birch
birch  proposes forge-47   knows cedar
cedar  proposes fabric-15  knows alder
