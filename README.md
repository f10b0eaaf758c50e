# dissect
Cuts a polygon into convex pieces that rearrange into another polygon of equal area.
