# Reviews

## 2027-01-07, of 93ca1cf
One bug was found. Readings are written as strike/dip.

### Bug: a Turkish name in capitals makes a second outcrop, which hides a stray
- **Input.** In a new season, record three readings at 412500,5631230: "Kızılkaya" 30/45, "Kızılkaya" 32/45 and "KIZILKAYA" 210/45. The last is the same name in capitals.
- **The right answer** is one outcrop with a mean of 31/45, and the third reading as a `reversed` stray. NOTES.md says that names are matched "ignoring case in any alphabet", and the program gives just that answer if the third is named "kızılkaya".
- **What it did.** `/outcrops` and `/outcrops.csv` list two outcrops at one place, with means of 31/45 and 210/45, and no strays. A section with `by=outcrop` from 412000,5631200 to 413000,5631200 has two beds that dip opposite ways, and neither is disputed. "Işık" and "IŞIK" are split too, and so are "İznik" and "iznik". The Greek, Cyrillic, Georgian and German names that were tried do match.

### For the owner to decide
These were seen too, and may be what you want.
- **One degree can move a bed 859 m.** On that line with `project=strike`, a bed at 412100,5631230 is at 959.1 if it's 92/45. If it's 91/45, it crosses beyond the end, and is moved square to 100.0. A bed measured past the end is still drawn there, at 1050.0 on the 1,000 m line, though the ticket says "I draw nothing beyond them". This is the open question in NOTES.md.
- **A vertical bed can look level.** From 0,0 to 1000,578, a bed of 60/90 at 500,289 has an apparent dip of 0, since the trend rounds to its strike. With `project=strike`, the same reply says that its strike crosses the line, which would make it 90.
- **A reversed strike changes a steep or gentle mean, and isn't listed.** 30/85 and 210/85 give 30/90, and 30/5 and 210/5 give a level bed.
- **The sheets put a ' in the middle of some text.** "qtz,+cal,-py" is exported as "qtz,'+cal,'-py", and "sandstone;-ve relief" as "sandstone;'-ve relief". NOTES.md only mentions one at the start of a name, a note or a line. "£5", "#N/A" and "2027-01-07T10:00" get none, and there was no spreadsheet here to open them in.
- **One student can fill a notebook.** Everyone else then gets 409, even after that student is removed, until the leader deletes rows one at a time.
- **A correction can undo another without warning.** The leader corrected a dip from 45 to 50. The author then corrected the strike from an older copy, and the dip went back to 45.
- **A mail relay without TLS is never sent anything.** Enrolling still gets 201, and only the log says why. README.md doesn't say that the relay needs TLS.

### Tried, and found right
- 150 random notebooks against a separate model: outcrops, means, strays, and 6,000 sections with and without `by` and `project`. That included ties, level and vertical beds, and the grid's far corner. Each drawing parses and has every bed, but none could be viewed here.
- Odd bearings, queries, addresses and names, and formulas and dates in both sheets.
- Strangers, other seasons' students and removed students, including one who was removed during an upload. Repeated writes and uploads, 16 repeats at once, an upload cut short, and 80 students joining 40 at a time.
- Handovers back and forth with 2,500 students, and with bad settings. Mail that was queued while the relay was down, through a kill and a restart, with refused addresses among good ones.
- A second server on the same data is refused. A photo's file that's cut short gets 503. A store that's cut short starts from what's left, and the log says so.
- Seven full notebooks of hard shapes, in 1 GB. No request by itself took over 2 s. With 30 at once on the longest names, all were answered, the last after 8 s.

### What's called proved
In a scratch copy, each of these slips passed `stet prove`, so README.md now says that those parts are only tested:
- a correction makes whoever sent it the measurement's author
- an outcrop is disputed though all its readings agree
- a crossing is found from the wrong place
- the formula for apparent dip has a cosine for a sine
- a measurement's reply has its northing for its easting
