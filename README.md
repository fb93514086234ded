# The Shared Cheese Cave

A game for several players, who age cheeses in one cellar and reach it with a line-by-line client.
