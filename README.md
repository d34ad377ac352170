# Enough Time to Get There

A broker that warns fish farm workers of falling oxygen in time for them to reach the pond.
