# Notes

## Open questions
- **Should "Cancel" tick again what was unticked in the form?** It's to discard the form, but a thing is to stay unticked until it's ticked again. For now it stays unticked.
- **Should a letter that's drafted on a thing's page be printable there?** Printing there gives the resident's sheet, by rule 15, so that's been left as it was.

## Rules that always hold
| Who | May see | May do |
|-|-|-|
| A resident, who doesn't sign in | The directory, each body's replies, and the contact who alone has accepted a job | Nothing else |
| A councillor | All of that, and working notes, struck entries, who recorded what, which entries came in one letter, the address book and the desk | Add things and bodies, and correct those that they added. Record replies, enquiries and notes, and strike their own, singly or a letter at a time |
| The clerk | All of that, and everyone's account | All of that, for anyone's entry. Invite and disable people, take a thing out of the directory, remove an unused body and set the parish's details |

1. Only each body's latest dated reply counts, whatever order the replies were recorded in. A struck reply never counts.
2. A contact is shown as responsible only when its body alone accepts the job.
3. Nothing that a visitor is sent depends on a working note, on a struck entry or the reason for it, or on who recorded anything.
4. Only the clerk can strike someone else's entry.
5. Nobody can record or strike an entry in someone else's name, or change their own name to one that another account has.
6. A reply or an enquiry is never reworded or erased. It can only be struck, once, and then stays on the council's record.
7. Nothing is dated after today in England, so a slip of the year can't outrank every later reply.
8. Every entry is about a listed thing and listed bodies, and no body refers the parish to itself.
9. No body is listed twice under one name, so its replies can't be split between two.
10. Only the clerk, or whoever added a thing or a body, can change its details. Only the clerk can change the name of a body, or the name or place of a thing, that someone else's reply or enquiry is about. A struck one counts, and so does one that names the body as the one to ask. A working note doesn't.
11. A thing that's been taken out gains no replies or enquiries.
12. A thing's entries are numbered from 0 with no gaps, so a strike hits the entry that the councillor was shown.
13. No circle of referrals is missed.
14. Recording a reminder never makes a wait shorter.
15. A thing's printout has nothing from a working note or a struck entry, and doesn't say who recorded anything or what else a letter covered.
16. A letter covers 1 to 500 things, each once. It's recorded for every thing that was chosen or for none, and never for another, then or later.
17. Residents get just what they would if each of a letter's entries had been recorded and struck singly.
18. Striking a letter leaves none of its entries standing and touches no other. Only its recorder or the clerk can do it.
19. A listed thing is always found by its own name, and by its own place.
20. The directory and the list for ticking find the same things, and "Tick all that match" adds just those.
21. A thing's card and its page never give a reader two different dates for when it was last updated.
22. Recording a reply or an enquiry never makes that date earlier, and it's never after today.
23. A letter's printout or PDF has nothing but the letter, seen or hidden.
24. Nobody joins by an invitation whose last sender is no longer a working clerk. That leaves out those from before senders were saved.
25. A phone number can only be entered, or have a button, if it follows the rule in README.md.
26. A reload never ticks a thing that was unticked, or drops a thing's own answer without saying so.

## Other rules that a user would notice
- Whoever records a reply in place of a different answer of the same date is told so, in place of "Recorded.". Referrals to different bodies are different answers, and two acceptances are the same whatever their contacts.
- Besides replies, councillors can record that the parish has asked a body. That never changes whose job it is. A body counts as asked once it has an enquiry or a reply that isn't struck.
- A reply answers the enquiries that are dated before it, and on the same day the order of recording decides. A body is awaited while it has an unanswered enquiry. Its wait is counted from the earliest, on every screen and in the reminder letter, and is overdue after 28 days. Struck entries count for nothing.
- If a body has more than one unanswered enquiry, even on one day, the council's next step also gives the date of the latest.
- The next body to ask is one that a counting reply points to. If there's none, and nobody accepts or is awaited, it's the unasked body that looks after the most listed things of that kind, other than "Something else". Failing that, a thing with no other step lists every unasked body.
- One acceptance settles a thing even if other bodies still point in a circle. The desk then lists it apart from the open work, and suggests nobody new. Nobody is chased about a settled thing.
- A thing's status is the first of these that's true: settled, claimed twice, going in circles, passed on, awaiting a reply, nobody accepts it, and not asked yet.
- A thing's card in the directory, and its page, say when it was last updated. For a resident, that's the latest date on a reply or an enquiry that isn't struck, even one that's been replaced. So a strike can move their date back, or remove the line.
- On the council's screens, the day in England on which an entry was struck counts too, and so does the day on which a working note was written, for as long as the note is there. Residents aren't told of that work. Nothing else is an update, and a thing with none has no such line.
- A printout of the directory or of a thing's page has the residents' date, whoever prints it. So a councillor's screen may have a later date than their printout.
- An acceptance may give a direct contact, and its blanks are filled from the address book. To correct one, record the reply again.
- A reply's words and reference are public. Who recorded it isn't.
- A saved number that breaks the rule doesn't stop other details from being corrected, or its entry from being struck. In a letter about many things, such a number is refused even if nothing is accepted. A number with a "+" after its start has no button.
- A web page's link leaves out the invisible characters that were pasted with it. An address that can't be a link is spelled out.
- Whoever prints a thing's page gets just what a resident would, with the web page's address spelled out. A thing that's been taken out keeps its notice. An open dialog is left out, so a letter is printed from the desk, or from where its things are ticked.
- A letter that's open is printed as it's been reworded, in place of the page. The tab is titled "Letter" meanwhile, since a PDF keeps the title. Chromium leaves out its own header and footer, but another browser may have to be told to.
- A contact of over 2,000 bytes, which takes hundreds of stray spaces, is refused.
- A date before 1894, when parish councils began, is refused as a slip.
- A strike can't be undone. A struck working note is removed for good.
- A thing can't be listed twice with the same name and place. Case, spacing, invisible characters and the kind of apostrophe make no difference to a name.
- Where a name or a place is left to the clerk, so is a change of its case or spacing. A refused correction saves nothing, and says to ask the clerk.
- A thing that the clerk has taken out is hidden from residents. It keeps its record, which can still be struck or given a working note, and can be put back.
- A body can only be removed while no entry names it, even a struck one.
- The app drafts letters but doesn't send them. "I've sent it" records an enquiry to each addressee, dated today. After a reload, a letter that was being reworded is quoted back, as a reply's words are.
- For a search, a word starts after a space or punctuation, as "Trent" does in "Stoke-on-Trent", but not after an apostrophe inside a word, as in "O'Neill". Punctuation is part of the search, so "St Johns" doesn't find "St John's".
- If a chosen kind leaves none of the looser matches, the page says only that nothing matches.
- Anyone on the council can tick listed things, by the directory's search and kinds: singly, all that match, or all that a body owes a reply about, even if they're settled. Each adds to what's ticked. Ticks last through a change of search and a reload, and are cleared once the letter is recorded.
- A letter about the ticked things is one reply or one enquiry, with one body, date, words and reference. Its direct contact goes with each acceptance. The answer is set for all, and a thing that's been given its own keeps that if the answer for all is changed.
- Unticking a thing in a letter's form unticks it on the screen too, so it stays unticked after a reload, Back and Forward, or "Cancel". Its row stays in the form until that closes.
- Things' own answers don't come back after a reload, or Back and Forward. The screen and the reply's form name each ticked thing that has lost one, until it's given another. Recording a letter, closing the reply's form or "Untick all" ends that.
- Once anything has been entered in a reply or an enquiry about many things, Escape asks before discarding it. "Cancel" doesn't ask, and nor does Escape in any other form.
- If any of a letter's entries would be refused on its own, nothing is saved, the message names each thing at fault, and the form keeps what was typed and ticked. A ticked thing that's taken out stays ticked until the writer unticks it.
- Whoever records a letter is told how many were recorded, where a later reply counts, where it replaced a different answer of the same date, and what it made claimed twice. That leaves out what was claimed twice already. It stays up, on every screen, until it's dismissed or the page is reloaded.
- On the council's screens, an entry from a letter about several things says how many, and leads to a list of them, with each one's answer and standing. Struck entries and things that have been taken out are counted and listed. Entries that were recorded singly are never grouped, however alike they are.
- A whole letter is struck with one reason, after being told how many entries will go. That includes things since taken out. An entry that's already struck keeps its own strike and reason.
- One letter can be drafted to any body about any ticked things, and goes to the address book's email. It lists them by number, with name and place. It gives the date that a wait for that body began, or else whose counting replies point to it. "I've sent it" records one enquiry, dated today, about just the things that were drafted. A thing that has been taken out has to be unticked before the letter is drafted, or before it's recorded as sent.
- The desk offers such a letter for each body that it says to ask, try or chase about two or more things. Those start ticked, except for waits that aren't overdue. Circles and rival claims aren't part of it.
- A thing or a body that's renamed while a form is open still takes the entry.
- Councillors choose their own names, even one that's like another's. The clerk may invite someone under a name that's in use. Changing one's name changes it on all of one's entries and notes.
- Disabling or demoting a clerk withdraws each unaccepted invitation that they were the last to send, which frees its address. Restoring the clerk doesn't restore those. Changing an invitee's role, or their asking for another link, doesn't change who sent it.
- There's no limit on how much a councillor records, and a disabled councillor's entries still count.
