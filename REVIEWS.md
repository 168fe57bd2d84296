# Reviews

## 9 January 2027, at e0d2fd6
Two bugs, both in the page. I found no fault in which reply counts, the contact, circles, strikes, the dates, or what the server sends to visitors.

### Bugs, worst first
**1. A letter that's printed from the desk comes with blank sheets, and its PDF has the whole desk hidden in it.**
- **Input.** List 120 lamps, and record District's reply to ask County about each. On the desk, choose "Draft a letter" for one lamp. Print it in Chromium, or save it as a PDF.
- **Right answer.** One sheet, with just the letter. NOTES.md says that a letter is printed from the desk, and that the desk is for the council. The letter goes to an outside body.
- **What it did.** It printed 16 sheets, as many as the desk has, and the last 15 were blank. The desk's text can't be seen, but it's all in the PDF and can be extracted: the tallies, and each thing with its next step, such as "Lamp 5, Mill Lane, Ask County, as District suggested." The desk has no working notes, so none got out.
- The letter's own sheet also had "Write to County" above it, and "Open in your email", "Copy", "I've sent it" and "Not now" below. A letter about many things has those too.

**2. In a very large parish, a reload after "Tick all that match" gives an error in place of the page.**
- **Input.** List 5,000 things. Choose "One letter about many" and then "Tick all that match", and reload.
- **Right answer.** The same screen, with "5000 ticked, but a letter covers at most 500". NOTES.md says that ticks last through a reload.
- **What it did.** The browser showed only `{"error":"the address is too long"}`, with no link back. The server takes the address for 3,300 ticks, and answers 414 to that for 3,400. Nothing that's saved is lost.

### For the owner to decide
I saw each of these. README.md or NOTES.md allows the first six, but they could hurt someone.
1. **Whoever added a body can change the contact that residents get for someone else's acceptance.** Bo recorded County's acceptance, and Ann changed County's team and phone. Residents were then told "Ask for: Mr Slope. 07700 900123". No screen says who changed it.
2. **A reply can land on a thing that was renamed while its form was open.** As Bo typed District's acceptance of Lamp 1, Ann changed the lamp to "Ditch", in Glebe Field. Bo's reply was saved, and residents were told that District had accepted the ditch.
3. **A reply that crosses a reminder in the post leaves the body awaited.** County was asked on 5 January, refused on 24 February and was reminded on 25 February. A month later the council saw "Overdue", and residents saw "Awaiting a reply".
4. **Of two replies on one day, the last to be recorded counts.** A refusal and then an acceptance, entered in that order, send residents to the body whichever really came last. The recorder is warned.
5. **"High Street" also finds Upper High Street's lamp,** with no warning, on the screen where "Tick all that match" is.
6. **A councillor can take a name that looks like another's.** Ann became "The clerk.", and "Bo" with a Cyrillic o, which looks just like Bo's.
7. **A struck working note stays on the server's disk for a while,** though NOTES.md says that it's removed for good. Its words were still in the data folder after the strike, and were gone after a restart.
8. **A pasted phone number can be refused for a reason that can't be seen.** With a no-break space or an invisible mark in it, "01632 960777" gets "Enter one phone number, such as 01632 960123."

### What I tried
- **On the built server:** a stranger's calls to the council's routes, the first and last dates that are allowed, and four callers recording letters about 499 things while the server was killed. After the restart, each of the 82 letters that had been answered was there, whole.
- **In Chromium:** 5,000 things and 60 bodies, where each screen opened within 4 seconds, and a letter about 500 things was recorded in 6. Real PDFs of the directory and of a thing's page, which were the same for the clerk as for a resident, with a note and a strike on record. A resident's live connection, which stirred for a reply and not for a note.
- **In scenes:** lost replies, double presses, reloads, a restart and an ended session, each with a form half filled. A thing taken out, or a body removed, under an open letter. Two clerks demoting or disabling each other at once, and inviting an address that's in use. Odd addresses, emails, phone numbers and searches.
- **The proofs:** four slips, planted together in a copy, passed `stet prove`, and the tests caught each. They let a councillor take another's name, raised the limit on a contact to 2 MB, saved "I've sent it" about one thing as a refusal, and refused every "I've sent it" about many.

## 9 January 2027, a second review, at ee1cf1e
I found no new bug. The code hasn't changed, so the two above still stand.

### For the owner to decide
I saw each of these, and the first three matter most. NOTES.md allows the first two, and no rule covers the others.
1. **A second acceptance takes away residents' direct line, with no warning.** Ann recorded County's acceptance with "Lighting", 01632 960777 and the reference SL/14. Bo then recorded a letter from County with the same date and answer, and no contact or reference. Residents got the address book's number, with no team or reference, and Bo's report had no remark on it.
2. **A body that never replies stops anyone else from being suggested.** A lamp's next step was "Try County, which looks after 1 other thing of this kind". Once an enquiry to Water from 2019 was recorded, its only step was "Water was asked 2,930 days ago". The parish can't give up on a body, short of striking a true entry.
3. **A half-filled reply about many things is easily lost.** Escape closed it without asking, and its words and each thing's own answer were gone. After a reload, or Back and Forward, the date and the words were quoted. But the own answers were gone with no mention, and a thing that had been unticked in the form was ticked again.
4. **A thing can't be searched for by the number that letters give it.** With "Lamp 10" listed as No. 7, "No. 7" and "7" found nothing, and "10" found it. So a body's answer about "No. 10" can lead to the wrong lamp.
5. **The sheet for the noticeboard doesn't say that it's only part of the directory.** With a search and a kind chosen, it printed 3 of 203 things under "Who looks after each lamp, hedge and drain in the parish", and showed neither the search nor the kind.
6. **A tab that has just woken can date an enquiry days ago.** I moved a tab's clock on from 6 to 9 January, as a laptop's sleep would. Twenty seconds later, "Record an enquiry" still offered 6 January. Saved so, it counted as answered by County's refusal of the 7th, and County wasn't awaited. The date was right after a minute.
7. **The address book doesn't show a body's team or web page, except to those who can edit it.** Ann added a body with only those, and Bo saw no way to reach it.
8. **Some phone numbers are accepted, and then dial something else.** A resident's button for "01632 960123 (9-5)" links to 0163296012395, and that for "+44 (01632) 960123" to +4401632960123. "01632 960123 01632 960124" is taken as one number.
9. **A disabled clerk's invitations still work.** A deputy invited another address as a clerk, and was then disabled. The link still made a clerk. People lists an invitation, but not who sent it.

### What I tried
- **What's only tested, against a model of my own:** 1,500 random steps of letters, strikes and withdrawals on the built server, with 60 things, 5 bodies and many ties of date. After each, it agreed on the scores, what's owed, whom to chase or try, who referred, who is unasked, and what the recorder is told.
- **Accounts and mail:** inviting someone again, withdrawing or disabling an invitation, 25 invitations in a row, a relay that's down, and no mail settings. A councillor who was disabled with a page open got no later note. Restarts with ADMIN_EMAIL naming a demoted, disabled, invited or ordinary account gave none of them the clerk's role.
- **Saved data:** an upgrade from the build of ead674c, before letters about many things, with a reply half typed in an open tab. The records I had made were there with their dates, and the reply was saved. With its log cut short, the server refused to start and said why.
- **In Chromium:** Back after signing out, Back with a strike half made, and a session that ends with a note half typed, which only its writer got back. Bodies renamed or removed under a letter's own answers. Odd page addresses, contacts and email links. Eleven screens at 320 pixels wide, and real PDFs in dark mode and of a letter about 200 things.
