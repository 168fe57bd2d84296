# Reviews

## 9 January 2027, at e0d2fd6
Two bugs, both in the page. I found no fault in which reply counts, the contact, circles, strikes, the dates, or what the server sends to visitors.

### Bugs, worst first
**1. A letter that's printed from the desk comes with blank sheets, and its PDF has the whole desk hidden in it.**
- **Input.** List 120 lamps, and record District's reply to ask County about each. On the desk, choose "Draft a letter" for one lamp. Print it in Chromium, or save it as a PDF.
- **Right answer.** One sheet, with just the letter. NOTES.md says that a letter is printed from the desk, and that the desk is for the council. The letter goes to an outside body.
- **What it did.** It printed 16 sheets, as many as the desk has, and the last 15 were blank. The desk's text can't be seen, but it's all in the PDF and can be extracted: the tallies, and each thing with its next step, such as "Lamp 5, Mill Lane, Ask County, as District suggested." The desk has no working notes, so none got out.
- The letter's own sheet also had "Write to County" above it, and "Open in your email", "Copy", "I've sent it" and "Not now" below. A letter about many things has those too.

**2. In a very large parish, a reload after "Tick all that match" gives an error in place of the page.**
- **Input.** List 5,000 things. Choose "One letter about many" and then "Tick all that match", and reload.
- **Right answer.** The same screen, with "5000 ticked, but a letter covers at most 500". NOTES.md says that ticks last through a reload.
- **What it did.** The browser showed only `{"error":"the address is too long"}`, with no link back. The server takes the address for 3,300 ticks, and answers 414 to that for 3,400. Nothing that's saved is lost.

### For the owner to decide
I saw each of these. README.md or NOTES.md allows the first six, but they could hurt someone.
1. **Whoever added a body can change the contact that residents get for someone else's acceptance.** Bo recorded County's acceptance, and Ann changed County's team and phone. Residents were then told "Ask for: Mr Slope. 07700 900123". No screen says who changed it.
2. **A reply can land on a thing that was renamed while its form was open.** As Bo typed District's acceptance of Lamp 1, Ann changed the lamp to "Ditch", in Glebe Field. Bo's reply was saved, and residents were told that District had accepted the ditch.
3. **A reply that crosses a reminder in the post leaves the body awaited.** County was asked on 5 January, refused on 24 February and was reminded on 25 February. A month later the council saw "Overdue", and residents saw "Awaiting a reply".
4. **Of two replies on one day, the last to be recorded counts.** A refusal and then an acceptance, entered in that order, send residents to the body whichever really came last. The recorder is warned.
5. **"High Street" also finds Upper High Street's lamp,** with no warning, on the screen where "Tick all that match" is.
6. **A councillor can take a name that looks like another's.** Ann became "The clerk.", and "Bo" with a Cyrillic o, which looks just like Bo's.
7. **A struck working note stays on the server's disk for a while,** though NOTES.md says that it's removed for good. Its words were still in the data folder after the strike, and were gone after a restart.
8. **A pasted phone number can be refused for a reason that can't be seen.** With a no-break space or an invisible mark in it, "01632 960777" gets "Enter one phone number, such as 01632 960123."

### What I tried
- **On the built server:** a stranger's calls to the council's routes, the first and last dates that are allowed, and four callers recording letters about 499 things while the server was killed. After the restart, each of the 82 letters that had been answered was there, whole.
- **In Chromium:** 5,000 things and 60 bodies, where each screen opened within 4 seconds, and a letter about 500 things was recorded in 6. Real PDFs of the directory and of a thing's page, which were the same for the clerk as for a resident, with a note and a strike on record. A resident's live connection, which stirred for a reply and not for a note.
- **In scenes:** lost replies, double presses, reloads, a restart and an ended session, each with a form half filled. A thing taken out, or a body removed, under an open letter. Two clerks demoting or disabling each other at once, and inviting an address that's in use. Odd addresses, emails, phone numbers and searches.
- **The proofs:** four slips, planted together in a copy, passed `stet prove`, and the tests caught each. They let a councillor take another's name, raised the limit on a contact to 2 MB, saved "I've sent it" about one thing as a refusal, and refused every "I've sent it" about many.
