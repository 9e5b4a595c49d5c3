# centerlines
Finds a polygon's medial axis as a branching graph with a width at every point, and prunes it to
the main spine.
