# Notes

## Rules that always hold
| Who | May see | May do |
|-|-|-|
| A resident, who doesn't sign in | The directory, each body's replies with their words and references, and the contact who alone has accepted a job | Nothing else |
| A councillor | All of that, and working notes, struck entries, who recorded what, which entries came in one letter, the address book and the desk | Add things and bodies, and correct those that they added. Record replies, enquiries and notes, and strike their own, singly or a letter at a time |
| The clerk | All of that, and everyone's account | All of that, for anyone's entry. Invite and disable people, take a thing out of the directory, remove an unused body and set the parish's details |

1. Only each body's latest dated reply counts, whatever order the replies were recorded in. A struck reply never counts.
2. A contact is shown as responsible only when its body alone accepts the job.
3. Nothing that a visitor is sent depends on a working note, on a struck entry or the reason for it, or on who recorded anything.
4. Only the clerk can strike someone else's entry or letter. Striking a letter leaves none of its entries standing, and touches no other.
5. Nobody can record or strike an entry in someone else's name, or change their own name to one that another account has.
6. A reply or an enquiry is never reworded or erased. It can only be struck, once and for good, and then stays on the council's record.
7. Nothing is dated after today in England, so a slip of the year can't outrank every later reply.
8. Every entry is about a listed thing and listed bodies, so a body can't be removed while any entry names it, even a struck one. No body refers the parish to itself.
9. No body is listed twice under one name, so its replies can't be split between two, and no thing is listed twice with one name and place. Case, spacing, invisible characters and the kind of apostrophe make no difference to that.
10. Only the clerk, or whoever added a thing or a body, can change its details. Only the clerk can change the name of a body, or the name or place of a thing, that someone else's reply or enquiry is about, even in its case or spacing. A struck one counts, and so does one that names the body as the one to ask. A working note doesn't.
11. A thing that's been taken out is hidden from residents, and gains no replies or enquiries.
12. A thing's entries are numbered from 0 with no gaps, so a strike hits the entry that the councillor was shown.
13. No circle of referrals is missed.
14. Recording a reminder never makes a wait shorter.
15. A letter covers 1 to 500 things, each once. It's recorded for every thing that was chosen or for none, and never for another, then or later. Residents get just what they would if each of its entries had been recorded and struck singly.
16. A listed thing is always found by its own name, and by its own place. The directory and the list for ticking find the same things, and "Tick all that match" adds just those.
17. A thing stays ticked, or unticked, until the writer changes that or records the letter. That holds through a change of search, a reload, Back and Forward, "Cancel" and the thing's being taken out, whether it was done on the screen or in a form. A reload never drops a thing's own answer without saying so.
18. A thing's card and its page give a reader the same date for when it was last updated. Recording a reply or an enquiry never makes it earlier, and it's never after today.
19. A printout has nothing that its reader may not see. A thing's page prints just what a resident would get, whoever prints it and whatever is open over it, even a drafted letter. Anywhere else, an open draft is printed in place of the page, as it's been reworded, and its printout or PDF has nothing else, seen or hidden.
20. Nobody joins by an invitation whose last sender is no longer a working clerk. That leaves out those from before senders were saved.
21. A phone number can only be entered, or have a button, if it follows the rule in README.md.

## Other rules that a user would notice

### Recording and striking
- A date before 1894, when parish councils began, is refused as a slip.
- When two replies have one date, referrals to different bodies are different answers, and two acceptances are the same whatever their contacts.
- To correct an acceptance's direct contact, record the reply again.
- A struck working note is removed for good, but its words can stay in the data folder until the server is restarted.
- A thing that's been taken out keeps its record, which can still be struck or given a working note, and it can be put back.

### What to do next
- An enquiry never changes whose job it is. A body counts as asked once it has an enquiry or a reply that isn't struck.
- A reply answers the enquiries that are dated before it, and on the same day the order of recording decides. A body is awaited while it has an unanswered enquiry, and is overdue after 28 days.
- The next body to ask is one that a counting reply points to. If there's none, and nobody accepts or is awaited, it's the unasked body that looks after the most listed things of that kind, other than "Something else". Failing that, a thing with no other step lists every unasked body.
- One acceptance settles a thing even if other bodies still point in a circle. The desk then lists it apart from the open work, and suggests nobody new. Nobody is chased about a settled thing.
- The desk offers one letter to each body that it says to ask, try or chase about two or more things. Those start ticked, except for waits that aren't overdue.
- "I've sent it" records an enquiry to each addressee of a drafted letter, dated today. After a reload, a draft that was being reworded is quoted back, as a reply's words are.

### One letter about many things
- Things are ticked singly, or all that match, or all that a body owes a reply about, even if they're settled. Each adds to what's ticked. A thing that's unticked in a form keeps its row until that closes.
- A thing that's been given its own answer keeps it if the answer for all is changed, but not after a reload, or Back and Forward. The screen and the reply's form then name each ticked thing that has lost one, until it's given another. Recording a letter, closing the reply's form or "Untick all" ends that.
- Once anything has been entered in a reply or an enquiry about many things, Escape asks before discarding it. "Cancel" doesn't ask.
- If any entry would be refused on its own, the message names each thing at fault, and the form keeps what was typed and ticked. A phone number that breaks the rule is refused even if nothing is accepted.
- The recorder is told how many entries were saved, where a later reply counts, where one replaced a different answer of the same date, and what has newly become claimed twice. That stays up, on every screen, until it's dismissed or the page is reloaded.
- On the council's screens, an entry from a letter about several things says how many. Whoever strikes the whole letter is first told how many entries will go. Both count things that have since been taken out.
- A letter can be drafted to any body, and goes to the address book's email. It lists each thing with its number, name and place. One that's been taken out has to be unticked before the letter is drafted, or before it's recorded as sent.

### What residents see
- Residents' date of last update counts a reply that's been replaced, and a strike can move it back or remove the line. Correcting details or taking a thing out isn't an update. The council's date goes by the day in England.
- A web page's link leaves out the invisible characters that were pasted with it. Its address is spelled out on paper, and wherever it can't be a link.
- A thing that's been taken out keeps its notice on paper. While a draft that can be printed is open, the tab is titled "Letter", since a PDF keeps the title. Chromium leaves out its own header and footer, but another browser may have to be told to.
- A phone number with a "+" after its start has no button. A saved number that breaks the rule doesn't stop other details from being corrected, or its entry from being struck.
- For a search, a word starts after a space or punctuation, as "Trent" does in "Stoke-on-Trent", but not after an apostrophe inside a word, as in "O'Neill". Punctuation is part of the search, so "St Johns" doesn't find "St John's". If a chosen kind leaves none of the looser matches, the page says only that nothing matches.

### Names and accounts
- A correction that's refused because the name or place is left to the clerk saves nothing, and says to ask the clerk.
- Changing one's name changes it on all of one's entries and notes. The clerk may invite someone under a name that's in use.
- An invitation that's withdrawn because its sender was disabled or demoted frees its address, and doesn't come back if they're restored. Changing an invitee's role, or their asking for another link, doesn't change who sent it.
- A disabled councillor's entries still count.
