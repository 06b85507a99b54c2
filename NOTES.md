# Notes

## Open questions about the spec
- **What is a map point?** Here it's an easting and a northing in whole metres, on the one grid that a season maps on, such as a UTM zone. Strikes are taken as measured from that grid's north, and nothing corrects for declination. Latitude and longitude aren't accepted.
- **How near is "nearby"?** Here it's within 100 m of the section line, unless the request gives another distance.
- **Is there one notebook, or one for each season?** Here each season has its own, which only its students and the leader can open.
- **Who may correct a measurement?** Here it's the student who recorded it, or the leader. The same goes for its photos.

## What must always hold
1. A bearing that I convert from an azimuth to quadrant notation and back is the same azimuth, and the two notations that are stored for my strike agree.
2. A bed's dip direction is its strike plus 90 degrees, modulo 360.
3. An apparent dip is never more than the true dip. It equals the true dip on a section that's perpendicular to strike, and it's zero on one that runs along strike.
4. A section shows every bed that's near its line, and no other.
5. Only the leader and a season's students can see its notebook, and only the leader decides who those students are.
6. Nobody but me or the leader can change or delete what I recorded.
7. A measurement or a photo that the service has accepted isn't lost, and the leader's sheet has every measurement.
