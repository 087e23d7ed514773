name,batches
Old Caravan,6
