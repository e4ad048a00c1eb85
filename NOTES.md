# Notes

## Open questions about the spec
- **Should a connected truck that ignores its call go on being called?** The spec gives a free bay to the connected truck that has waited longest, and has the dispatcher remove no-shows. So a lapsed call costs a truck nothing, and if it's still connected it's called again. With no dispatcher watching, it can tie up one bay for as long as it stays connected.
- **Who pulled in?** A sensor can't tell one vehicle from another, so a vehicle in a bay is taken for the truck that was called there. If it's someone else, the called driver has to say so before that vehicle leaves, or their visit ends with it.
- **Should the line be emptied overnight?** The spec doesn't say so, and it isn't. A truck that checked in and went home is first the next morning, unless the dispatcher removes it.

## Rules that must always hold
1. A bay is never given to two trucks at once.
2. A free bay goes to the connected truck that has waited longest, and doesn't stand idle while a connected truck waits.
3. If I lose signal, or the server restarts, I keep my check-in time and hear any call that still stands. I only lose my place when I leave, the dispatcher removes me, or I've been through a bay.
4. Nobody is sent to a bay, and no truck's stay in one ends, until every sensor there has freshly reported it empty.
5. The dispatcher is told of every silent or disagreeing sensor.
6. A device can only speak for itself, and only a dispatcher can watch the line or remove another's truck.
