# Branches and Missing Fossils

A terminal puzzle: rearrange a family tree of invented fossils, balancing the fewest changes in anatomy against the shortest gaps in the fossil record.
