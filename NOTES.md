# Notes

## Rules that must always hold
1. An offer is never released twice, even if the clock repeats an hour or the itinerary changes.
2. An offer is never lost because the clock skipped its hour.
3. An offer that's tied to a canceled port is withdrawn.
4. An offer that's for sea time only never runs in port.
5. A printed listing can always be fetched again, exactly as it was issued.
6. If a printed listing is no longer right, passengers get a correction.
7. Passengers see only what the manager has published, and only an officer changes the itinerary.
