# A double-leaf bascule bridge.
bridge harbour
lights  lights
barrier north-barrier south-barrier
lock    centre-lock
deck    north-deck south-deck

# Making way for a boat.
north-barrier lower after lights on + 10s
south-barrier lower after lights on + 10s
centre-lock unlock  after north-barrier lower, south-barrier lower
north-deck raise    after centre-lock unlock
south-deck raise    after centre-lock unlock

# Giving the road back.
centre-lock lock    after north-deck lower, south-deck lower
north-barrier raise after centre-lock lock
south-barrier raise after centre-lock lock
lights off          after north-barrier raise, south-barrier raise
