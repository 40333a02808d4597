# align
Extends a few known matches between two large, imperfectly similar graphs into a correspondence.
