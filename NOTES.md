# Notes

## What must always hold
1. A bearing that I convert from an azimuth to quadrant notation and back is the same azimuth. The two notations of any strike agree, whether it's a reading's or a mean's.
2. The dip direction of a reading or a mean is its strike plus 90 degrees, modulo 360.
3. The apparent dip of a reading or a mean is never more than its true dip. It equals the true dip on a section that's perpendicular to strike, and it's zero on one that runs along strike.
4. A section shows every bed that's near its line, and no other. In a section by outcrop, an outcrop that has a mean is one bed, at the outcrop's place.
5. A bed whose `moved` is `strike` lands on its own line of strike, whichever way the section runs. Carrying it never changes its offset, its strike, its dip, its apparent dip or the end that it dips toward.
6. No two beds' labels overlap, and making room for a label never moves or hides a bed.
7. Every measurement is in exactly one outcrop. Where that has a mean, my reading is either counted in it or listed as a stray, never both. The order in which readings were recorded never changes a mean.
8. Names that differ only in the ways that are ignored always match, and every name is kept just as it was typed.
9. Only the leader and a season's students can see its notebook, and only the leader decides who those students are. Nothing that I'm sent about one season depends on another's notebook, except that my own photos count toward one quota.
10. Nobody but me or the leader can change or delete what I recorded, including its photos, and nobody can change the address and time that it shows.
11. My notes change only when a correction sends notes.
12. A measurement or a photo that the service has accepted isn't lost, and the leader's sheet has every measurement.
13. A write that I repeat with its key within 30 days happens only once, even across a restart.
14. A handover loses nothing, and never leaves the course without a leader. Afterward, the former leader can't read or change anything in it.
15. No request can make, shut out or bring back a leader.

## Other rules

### Readings and photos
- A map point is on the one grid that its season maps on, such as a UTM zone, and each coordinate is within 100,000 km of the origin. Latitude and longitude aren't accepted. Strikes are taken as measured from that grid's north, and nothing corrects for declination.
- Strikes and dips are whole degrees, from 0 to 359 and from 0 to 90, so an azimuth of 360 is refused. Even a level bed needs a strike.
- A bearing may be written in lower case, with spaces and a degree sign, or with a point and one or more zeros, as in "n 30° e", 30.0 or N30.00E. Any other fraction is refused, and replies give whole degrees.
- A quadrant strike gives a direction, as the right-hand rule needs. So N30E dips to the south-east, and S30W to the north-west. The cardinal points are stored as N0E, N90E, S0E and N90W, however they were written.
- A name has at most 200 characters, and notes 4,000. `notes` can't be null, and a new measurement without them has empty ones.
- Of two corrections to one measurement, the later replaces the earlier. A measurement's turn in every list goes by when it was first recorded.
- An unknown field in a body gets 400, but an unknown option in a query is ignored. A `from` that isn't a page's `next` gets the first page.
- A photo is kept as it was sent, including any location in it.
- A notebook holds 20,000 measurements, and a measurement 20 photos of up to 32 MiB. A student's share of a notebook isn't limited, so anyone in a season can fill it.
- Each person can store 16 GiB of photos. That one quota counts all their seasons, including any that they've been removed from.

### Outcrops
- Names are matched ignoring case in any alphabet, spaces around them, whether an accented letter was typed as one character or two, and invisible characters, which Unicode calls default ignorable. A run of spaces of any kind is one space, but "Mill Quarry" isn't "MillQuarry". ', ‘ and ’ are one character. I, İ, ı and i are one letter, even with another accent on them, and other accents count.
- An outcrop shows its oldest measurement's name. Its place is the average of all its measurements' places, including the strays'. Halves round up, so -0.5 becomes 0.
- The angle between two readings' planes is rounded to a tenth of a degree before it's compared with 15°. Every reading counts once, whoever recorded it. Of those that agree with the most others, the central one has the lowest azimuth of strike, and then the lowest dip.
- A mean is the plane whose pole is the sum of the counted readings' unit poles, each on the same side as the central reading's, so a lone reading is its own mean. Its strike and dip are whole degrees, and halves round up, so a strike of 359.5 becomes 0. Anything within a billionth of a degree of a half is taken for one.
- A mean that rounds to level takes the central reading's strike. One that rounds to vertical takes whichever of its two strikes is nearer that.

### Sections
- Nearness goes from where a bed was measured to the line between the two points, and `within` is 100 unless it's given. So a bed just past either end counts, and if it's moved square, its `along` is negative or more than the length. Where its strike crosses the line makes no difference to whether it's nearby.
- A section takes no account of height, and isn't saved.
- A section's trend is rounded to a tenth of a degree, and its apparent dips are worked out from that trend and rounded likewise. So two whole-metre points along any strike can give zero. On a line close to strike, the rounding moves the answer by up to 0.3° for a dip of 80, 0.6° for 85 and 2.9° for 89, and a vertical bed can show 0 in place of 90. A compass's own error is larger.
- A vertical bed has an apparent dip of 90, except on a section along its strike, where it's 0.
- `by` has to be exactly `outcrop`, and `project` exactly `strike`. An empty one gets 400.
- In a section by outcrop, a mean goes by its rounded strike and dip, so one that rounds to level isn't carried. A disputed reading has its own name and place.
- A crossing is worked out from the line's two points, and not its rounded trend. Whether it's between the ends is decided before it's rounded to a tenth of a metre. A strike that runs exactly along the line has no one crossing, even if the bed is on the line.
- Beds that are equally far along the line are oldest first, and a mean is as old as its outcrop's oldest measurement. With `project=strike`, that goes for any that show the same `along`, however they were moved.

### Drawings
- Each bed is labelled with its name and its apparent dip. In a drawing by outcrop, a mean's name is shown as "Mill Quarry (3)", and a disputed reading's as "Hinge (?)".
- Each symbol on the map is where its bed was measured. A carried bed has a dashed line to its crossing, with its trace directly below that.
- Labels that would be under 12 pixels apart form a row that's centred on their beds, as nearly as the picture's edges allow. The row takes in any other label that it reaches. A name and its dip move together, and a thin line runs from the bed to the name.
- With over 60 beds, going from the left, each that's at least 12 pixels past the last such bed gets a label. If that makes under 60, the rest of the 60 are taken evenly from the other beds. The drawing says how many have none.
- Labels are in the order that `/section` lists their beds, unless none is crowded. Then each stays at its bed. That only differs on a line of a few metres, where carried beds that show the same `along` can be drawn far apart.
- A label shows a name's first 20 characters. The picture grows taller if a label could run past its bottom in a wide font.

### Sheets
- The notebook's sheet shows the notebook as it was when the download began. It has each measurement's number of photos, and not the photos.
- Both sheets put a ' before a name or a note that a spreadsheet would run as a formula or turn into a date, a time or a number, such as =A1, MAR12 or 007. They know only the English months. They also put one between a comma, a semicolon, a tab or a line break and a formula's sign, as in "qtz,'+cal".

### Students and leaders
- The leader can open and manage every season. A season can't be renamed, closed or deleted.
- Enrolling someone who already has a password sends no mail. Enrolling someone who hasn't chosen one sends a new invitation, and ends the old one.
- An invitation lasts a week, and a reset code an hour. Each works once, and using it ends that person's sessions. Nobody is sent another by `/forgot` while they have an unused one that is under ten minutes old.
- `/forgot` sends someone who hasn't chosen a password a new invitation, for another week. Once theirs has expired it sends nothing, and the leader has to enrol them again.
- A login lasts 30 days. `GET /seasons` lists the seasons that the caller can open, and any other gets 404 as if it didn't exist. A student gets 403 from the routes that are the leader's.
- A student who is removed loses the notebook at once, and their measurements stay in it under their address. An unused invitation still makes an account, which opens no season, as it would for whoever got one at a mistyped address.
- `LEADER_EMAIL` is matched as a login is, so case and the spaces around it don't count. A new leader's account can't be made if the address has such spaces.
- Data that has two leaders keeps both until `LEADER_EMAIL` names one of them, or a new one.
- A former leader's right password gets 403, their mailed codes stop working, and `/forgot` mails them nothing. Enrolling them gets 201 and lists them as a student, but they stay shut out. One who is brought back doesn't get back their old tokens or mailed codes.

### Repeats
- Keys work for the writes to seasons and students too, but logging in or out and `/forgot` ignore them. A repeat doesn't extend a key's 30 days.
- A repeat gets the first reply even if what it wrote has since been corrected or deleted. A different request with a used key gets 409. So does a removed student's repeat of an earlier write, in any season.
- One person can have 3,000,000 keys at a time, and a write with another gets 429.
