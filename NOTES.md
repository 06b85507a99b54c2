# Notes

## Open questions about the spec
- Does a repeat have to get its first reply even when memory is over half full? One kind of write doesn't: a correction whose reply is long, because it leaves long notes as they were or shows many photos. Its repeat gets 409 and changes nothing, so rule 18 holds. Keeping every reply would mean moving the keys to the store's tables on disk, which are experimental and hard to go back from.

## What must always hold
1. A bearing that I convert from an azimuth to quadrant notation and back is the same azimuth, and the two notations that are stored for my strike agree.
2. A bed's dip direction is its strike plus 90 degrees, modulo 360.
3. An apparent dip is never more than the true dip. It equals the true dip on a section that's perpendicular to strike, and it's zero on one that runs along strike.
4. A section shows every bed that's near its line, and no other. In a section by outcrop, an outcrop that has a mean is one bed, at the outcrop's place.
5. Only the leader and a season's students can see its notebook, and only the leader decides who those students are. Nothing that I'm sent about one season depends on another's notebook, except that my own photos count toward one quota.
6. Nobody but me or the leader can change or delete what I recorded, and nobody can change the address and time that it shows.
7. A measurement or a photo that the service has accepted isn't lost, and the leader's sheet has every measurement.
8. My notes change only when a correction sends notes.
9. Once the course is handed over, the former leader can't read or change anything in it.
10. A handover loses nothing, and never leaves the course without a leader.
11. No request can make, shut out or bring back a leader.
12. Every measurement is in exactly one outcrop. Where that has a mean, my reading is either counted in it or listed as a stray, never both.
13. The order in which readings were recorded never changes a mean.
14. Rules 1 to 3 hold for a mean too.
15. A bed whose `moved` is `strike` lands on its own line of strike, whichever way the section runs.
16. Carrying a bed never changes its strike, its dip, its apparent dip or the end that it dips toward.
17. Names that differ only in the ways that are ignored always match, and every name is kept just as it was typed.
18. A write that I repeat with its key within 30 days happens only once, even across a restart.
19. No two beds' labels overlap, and making room for a label never moves or hides a bed.

## Other rules
- Each season has its own notebook.
- A map point is an easting and a northing in whole metres, on the one grid that a season maps on, such as a UTM zone. Strikes are taken as measured from that grid's north, and nothing corrects for declination. Latitude and longitude aren't accepted.
- Strikes and dips are whole degrees: 0 to 359, and 0 to 90. An azimuth of 360 is refused. A level bed still needs a strike. In either notation, a bearing's degrees may be followed by a point and one or more zeros, as in 30.0 or N30.00E. Any other fraction is refused, and replies give whole degrees.
- A quadrant strike gives a direction, as the right-hand rule needs. So N30E dips to the south-east, and S30W to the north-west.
- A bearing may be written in lower case, or with spaces and a degree sign, as in "n 30° e".
- The cardinal points are stored as N0E, N90E, S0E and N90W, however they were written.
- A section's trend is rounded to a tenth of a degree, and its apparent dips are worked out from that trend and rounded likewise. So two whole-metre points along any strike can give zero. On a line close to strike, the rounding moves the answer by up to 0.3° for a dip of 80, 0.6° for 85 and 2.9° for 89, and a vertical bed can show 0 in place of 90. A compass's own error is larger.
- A vertical bed has an apparent dip of 90, except on a section along its strike, where it's 0.
- A bed is nearby if it's within 100 m of the section line, unless the request gives another distance. Nearness is measured to the line between the two points, so a bed just past either end counts. Its `along` is then negative, or more than the length, unless it's carried along its strike.
- A section takes no account of height, and isn't saved.
- Outcrops' names are matched ignoring case in any alphabet, any kind of space around them, whether an accented letter was typed as one character or two, and invisible characters, which Unicode calls default ignorable. A run of spaces of any kind inside a name is one space, but "Mill Quarry" isn't "MillQuarry". ', ‘ and ’ are one character.
- I, İ, ı and i are one letter in a name, even with another accent on them. Other accents count.
- An outcrop shows its oldest measurement's name just as it was typed.
- A corrected measurement keeps its age, so it keeps its turn in every list.
- An outcrop's place is the average of all its measurements' places, including the strays'. Halves round up, so -0.5 becomes 0.
- Two readings agree if the angle between their planes, rounded to a tenth of a degree, is at most 15. Of the readings that agree with the most others, the central one has the lowest azimuth of strike, and then the lowest dip.
- A mean is the plane whose pole is the sum of the counted readings' unit poles, each on the same side as the central reading's. Its strike and dip are whole degrees, and halves round up, so a strike of 359.5 becomes 0. Anything within a billionth of a degree of a half is taken for one.
- A mean that rounds to level takes the central reading's strike. One that rounds to vertical takes whichever of its two strikes is nearer that.
- Every reading counts once, whoever recorded it. A lone reading is its outcrop's mean.
- In a section by outcrop, a mean's apparent dip comes from its rounded strike and dip. A disputed reading keeps its own name and place. Beds that are equally far along the line are oldest first, a mean going by its outcrop's oldest measurement.
- `by` has to be exactly `outcrop`, and `project` exactly `strike`. An empty one gets 400.
- With `project=strike`, nearness still goes by where a bed was measured. A far bed isn't shown even if its strike crosses the line, and a near one is carried however far away its crossing is.
- A crossing is worked out from the line's two points, and not its rounded trend. Whether it's between the ends is decided before it's rounded to a tenth of a metre.
- A near bed whose strike doesn't cross the line between its ends is moved square. If it was measured past an end, it's still shown past that end.
- A bed whose strike runs exactly along the line has no one crossing, so it's moved square, even if it's on the line. So is a mean that rounds to level.
- With `project=strike`, beds that show the same `along` are oldest first, however they were moved.
- In a drawing, labels that would be under 12 pixels apart form a row that's centred on their beds, as nearly as the picture's edges allow. The row takes in any other label that it reaches. A name and its dip move together, and the thin line runs from the bed to the name.
- With over 60 beds, going from the left, each that's at least 12 pixels past the last such bed gets a label. If that makes under 60, the rest of the 60 are taken evenly from the other beds.
- Labels are in the order that `/section` lists their beds, unless none is crowded. Then each stays at its bed. That only differs on a line of a few metres, where carried beds that show the same `along` can be drawn far apart.
- A label shows a name's first 20 characters. The picture grows taller if a label could run past its bottom in a wide font.
- Enrolling someone who already has a password sends no mail. Enrolling someone who hasn't chosen one sends a new invitation, and ends the old one.
- An invitation lasts a week, and a reset code an hour. Each works once, and using it ends that person's sessions. Nobody is sent another by `/forgot` while they have an unused one that is under ten minutes old.
- `/forgot` sends someone who hasn't chosen a password a new invitation, for another week. Once theirs has expired it sends nothing, and the leader has to enrol them again.
- A student who is removed loses the notebook at once, and their measurements stay in it under their address. If they then repeat an earlier write with its `Idempotency-Key`, in any season, they get 409 and not the first reply.
- A key's 30 days run from the first request, and a repeat doesn't extend them. They go for the writes to seasons and students too. Logging in or out and `/forgot` ignore a key.
- A repeat gets the first reply even if what it wrote has since been corrected or deleted. A different request with a used key gets 409.
- One person can have 3,000,000 keys at a time, and a write with another gets 429.
- Removing a student leaves their invitation. Whoever gets one at a mistyped address can still make an account, which opens no season.
- `LEADER_EMAIL` is matched as a login is, so case and the spaces around it don't count. A new leader's account can't be made if the address has such spaces.
- Data that already has two leaders keeps both until `LEADER_EMAIL` names one of them, or a new one.
- A former leader's right password gets 403, and `/forgot` mails them nothing. Enrolling them gets 201 and lists them as a student, but they stay shut out.
- A leader who is brought back doesn't get back their old tokens or mailed codes.
- The leader can open and manage every season. A season can't be renamed, closed or deleted.
- A `from` that isn't a page's `next` gets the first page.
- A measurement is corrected by its author or the leader. The same goes for its photos.
- Of two corrections to one measurement, the later replaces the earlier, but keeps its notes if it sends none.
- `notes` can't be null. A new measurement without `notes` has empty ones.
- A photo is kept as it was sent, including any location in it. The sheet has each measurement's number of photos, and not the photos.
- The sheet shows the notebook as it was when the download began.
- Both sheets put a ' before a name or a note that a spreadsheet would run as a formula or turn into a date, a time or a number, such as =A1, MAR12 or 007. They know only the English months. A line within a note that could run as a formula gets one too, as in "'- shale".
- A name has at most 200 characters, and notes 4,000. A coordinate is within 100,000 km of the grid's origin.
- A notebook holds 20,000 measurements, and a measurement 20 photos of up to 32 MiB. A student's share of a notebook isn't limited, so anyone in a season can fill it.
- Each person can store 16 GiB of photos. That one quota counts all their seasons, including any that they've been removed from.
