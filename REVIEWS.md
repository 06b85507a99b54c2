# Reviews

## 2027-01-07, of 93ca1cf
One bug was found. Readings are written as strike/dip.

### Bug: a Turkish name in capitals makes a second outcrop, which hides a stray
- **Input.** In a new season, record three readings at 412500,5631230: "Kızılkaya" 30/45, "Kızılkaya" 32/45 and "KIZILKAYA" 210/45. The last is the same name in capitals.
- **The right answer** is one outcrop with a mean of 31/45, and the third reading as a `reversed` stray. NOTES.md says that names are matched "ignoring case in any alphabet", and the program gives just that answer if the third is named "kızılkaya".
- **What it did.** `/outcrops` and `/outcrops.csv` list two outcrops at one place, with means of 31/45 and 210/45, and no strays. A section with `by=outcrop` from 412000,5631200 to 413000,5631200 has two beds that dip opposite ways, and neither is disputed. "Işık" and "IŞIK" are split too, and so are "İznik" and "iznik". The Greek, Cyrillic, Georgian and German names that were tried do match.

### For the owner to decide
These were seen too, and may be what you want.
- **One degree can move a bed 859 m.** On that line with `project=strike`, a bed at 412100,5631230 is at 959.1 if it's 92/45. If it's 91/45, it crosses beyond the end, and is moved square to 100.0. A bed measured past the end is still drawn there, at 1050.0 on the 1,000 m line, though the ticket says "I draw nothing beyond them". This is the open question in NOTES.md.
- **A vertical bed can look level.** From 0,0 to 1000,578, a bed of 60/90 at 500,289 has an apparent dip of 0, since the trend rounds to its strike. With `project=strike`, the same reply says that its strike crosses the line, which would make it 90.
- **A reversed strike changes a steep or gentle mean, and isn't listed.** 30/85 and 210/85 give 30/90, and 30/5 and 210/5 give a level bed.
- **The sheets put a ' in the middle of some text.** "qtz,+cal,-py" is exported as "qtz,'+cal,'-py", and "sandstone;-ve relief" as "sandstone;'-ve relief". NOTES.md only mentions one at the start of a name, a note or a line. "£5", "#N/A" and "2027-01-07T10:00" get none, and there was no spreadsheet here to open them in.
- **One student can fill a notebook.** Everyone else then gets 409, even after that student is removed, until the leader deletes rows one at a time.
- **A correction can undo another without warning.** The leader corrected a dip from 45 to 50. The author then corrected the strike from an older copy, and the dip went back to 45.
- **A mail relay without TLS is never sent anything.** Enrolling still gets 201, and only the log says why. README.md doesn't say that the relay needs TLS.

### Tried, and found right
- 150 random notebooks against a separate model: outcrops, means, strays, and 6,000 sections with and without `by` and `project`. That included ties, level and vertical beds, and the grid's far corner. Each drawing parses and has every bed, but none could be viewed here.
- Odd bearings, queries, addresses and names, and formulas and dates in both sheets.
- Strangers, other seasons' students and removed students, including one who was removed during an upload. Repeated writes and uploads, 16 repeats at once, an upload cut short, and 80 students joining 40 at a time.
- Handovers back and forth with 2,500 students, and with bad settings. Mail that was queued while the relay was down, through a kill and a restart, with refused addresses among good ones.
- A second server on the same data is refused. A photo's file that's cut short gets 503. A store that's cut short starts from what's left, and the log says so.
- Seven full notebooks of hard shapes, in 1 GB. No request by itself took over 2 s. With 30 at once on the longest names, all were answered, the last after 8 s.

### What's called proved
In a scratch copy, each of these slips passed `stet prove`, so README.md now says that those parts are only tested:
- a correction makes whoever sent it the measurement's author
- an outcrop is disputed though all its readings agree
- a crossing is found from the wrong place
- the formula for apparent dip has a cosine for a sine
- a measurement's reply has its northing for its easting

## 2027-01-07, of 7a7f1f0
This review looked where the first didn't, and found two small bugs. The first review's bug, with Turkish names, is still there.

### Bug: a zero-width space beside a name makes a second outcrop, which hides a stray
- **Input.** In a new season, record three readings at 412500,5631230: "Ford" 30/45, "Ford" 32/45 and "Ford\u200b" 210/45. The last ends in a zero-width space, as a pasted name can.
- **The right answer** is one outcrop with a mean of 31/45, and the third reading as a `reversed` stray. NOTES.md says that names are matched ignoring "any kind of space around them". Unicode doesn't class this one as white space, but the program refuses it by itself as an empty name. It gives the right answer with a no-break space (U+00A0) or a hair space (U+200A).
- **What it did.** `/outcrops` and `/outcrops.csv` list two outcrops that both look like "Ford", with means of 31/45 and 210/45, and no strays. A section with `by=outcrop` has two beds that dip opposite ways, and neither is disputed. "\ufeffFord" does the same. That's the first name that a script gets if it reads a list of stops and keeps the file's byte-order mark.

### Bug: an idle server sometimes refuses to draw the largest notebook
- **Input.** Start with `STET_MEMORY=1G`. A student records 20,000 readings, each with its own `Idempotency-Key`, as README.md advises. Each has a name of 200 🪨 and notes of 4,000. Reading i, from 0, is (i mod 360)/(i mod 91), at easting 412000 + i mod 1000 and northing 5631100 + i div 100. The leader then gets these, one at a time and each on a new connection: `notebook.csv`, `outcrops`, `outcrops.csv`, the section from 412000,5631200 to 413000,5631200, and its `section.svg` with `by=outcrop&project=strike`.
- **The right answer** is the drawing, since the ticket says that "a full notebook still answers within five seconds". By README.md, this one takes 400 MB, and so fits in 1 GB.
- **What it did.** The drawing failed in 9 of 22 tries, within half a second and with no other caller. Eight got 503 "too much long-running work is in progress", and one got 500 `over_cpu`. Half of the tries were after a restart, and some of those failed too. The rate varies: it was under 1 in 20 in runs where the leader had recorded the readings. It never failed in 16 tries each without the keys, with 8 GB, or with ASCII text of the same length. So a real course is unlikely to meet it.

### For the owner to decide
These were seen too, and may be what you want.
- **A retry after a day is recorded twice.** README.md says that an `Idempotency-Key` makes a retry safe, and neither it nor NOTES.md gives a time limit. On the simulated clock, a repeat at 23 hours got the first reply, and one at 25 hours made a second measurement. That turned a disputed "Hinge", of 30/45 and 210/45, into a mean of 30/45 with a stray. A camp can be out of reach for that long.
- **Those keys take memory that README.md doesn't count.** The notebook above takes 347 MB without them and 602 MB with them. In 1 GB, writes got 507 after 24,754 such readings in two seasons, against 43,224 in three without keys.
- **Beds that land together have their names printed on top of each other.** In the ticket's own case 3, "Ridge" and "Ford" are drawn at exactly the same place, and the map's symbols have no names.
- **The drawing cuts a name to 20 characters,** which NOTES.md doesn't say. "Mill Quarry north face, bed 1" and "Mill Quarry north face, bed 2" both become "Mill Quarry north fa…".
- **Names that look the same can be different outcrops.** "Devil's Bridge" doesn't match "Devil’s Bridge", which a phone may type. Nor does "Mill Quarry" match itself with a no-break space in the middle.
- **A broken photo gets 201.** Only its first few bytes are checked, so a file of three bytes passes. README.md has no example of an upload, and with `curl -d @photo.jpg` in place of `--data-binary`, only 1.5 MB of a 3 MB file was sent and kept.
- **A misspelt option is ignored in a query,** though it's refused in a body. `projet=strike` gets 200, and a section that's moved square.
- **The leader can't see who has joined.** An address that the relay refuses as unknown gets 201, and is listed like any other student. Only the log says that its mail was given up, and it doesn't give the address.

### Tried, and found right
- 40 kills and stops while eight callers recorded, corrected, uploaded and deleted, each retrying by its key. Just the expected 1,901 measurements and 1,599 photos were left, byte for byte.
- Writes that the disk refuses get 507. Nothing accepted was lost, and the sheet and a handover still worked, as they did with memory full.
- Data that's copied or reached through a link, and photos on a linked folder with `MORE_DATA`. Starting with an older store, or none, deleted no photo.
- 40 uploads at once to one measurement, one photo attached many times and then deleted, a key reused for another photo, and a correction or a deletion during an upload. A sheet that's cut off by a stop is an error to the client.
- A relay with TLS and `SMTP_LOGIN`. Mail was sent a minute after a refused login, and five minutes after being deferred. A leader's reset password survives a restart, and an invitation works at 167 hours but not at 169.
- Every character up to U+1FFFF in a name, through the section, the drawing and both sheets. Full notebooks of names that are costly to match took under a second.
- One caller who kept guessing the leader's password, from the same IP address, delayed the leader's login by up to 55 s, as README.md warns. Their token and a student's login weren't affected.

The drawings were read as text, since there's still nothing here to view them in.
